// How one gene passes from two parents to their offspring, and how it shows.

pub type Gene = color | height

// One copy of a gene.
pub type Allele = strong | weak

pub table Gene.letter(self, allele: Allele) -> Str {
  :color  | :strong => "P"
  :color  | :weak   => "p"
  :height | :strong => "T"
  :height | :weak   => "t"
}

// What a plant looks like when this is the copy that shows.
pub table Gene.look_name(self, look: Allele) -> Str {
  :color  | :strong => "purple"
  :color  | :weak   => "white"
  :height | :strong => "tall"
  :height | :weak   => "short"
}

// A plant's two copies of a gene. A pair only counts them, so it has no order that could matter.
pub table Pair | strong: Int | weak: Int {
  pure_strong  | 2           | 0
  carrier      | 1           | 1
  pure_weak    | 0           | 2
}

pub table Pair.of_copies(first: Allele, second: Allele) -> Pair {
  :strong | :strong => :pure_strong
  :weak   | :weak   => :pure_weak
  _       | _       => :carrier
}

claim every first: Allele, second: Allele {
  Pair.of_copies(first, second) == Pair.of_copies(second, first)
}

pub fn Pair.has(self, allele: Allele) -> Bool {
  match allele {
    :strong => @strong > 0
    :weak => @weak > 0
  }
}

// The copy that shows in the plant. A strong copy hides a weak one.
pub fn Pair.look(self) -> Allele {
  claim (result == :weak) == (self == :pure_weak)

  if @has(:strong) { :strong } else { :weak }
}

// Whether these parents could have this offspring, however unlikely that is.
pub fn can_bear(left: Pair, right: Pair, offspring: Pair) -> Bool {
  // The offspring takes exactly one copy from each parent.
  claim result == (any from_left: Allele, from_right: Allele {
    left.has(from_left)
      and right.has(from_right)
      and offspring == Pair.of_copies(from_left, from_right)
  })

  fewest_weak = left.weak / 2 + right.weak / 2
  most_weak = min(left.weak, 1) + min(right.weak, 1)
  fewest_weak <= offspring.weak <= most_weak
}

pub fn possible_offspring(left: Pair, right: Pair) -> List<Pair> {
  Pair.all.filter(offspring => can_bear(left, right, offspring))
}

test "the six crosses give what Mendel found, whichever parent comes first" {
  crosses: List<(Pair, Pair, List<Pair>)> = [
    (:pure_strong, :pure_strong, [:pure_strong]),
    (:pure_strong, :carrier, [:pure_strong, :carrier]),
    (:pure_strong, :pure_weak, [:carrier]),
    (:carrier, :carrier, [:pure_strong, :carrier, :pure_weak]),
    (:carrier, :pure_weak, [:carrier, :pure_weak]),
    (:pure_weak, :pure_weak, [:pure_weak]),
  ]

  for (left, right, offspring) in crosses {
    expect possible_offspring(left, right) == offspring
    expect possible_offspring(right, left) == offspring
  }
}

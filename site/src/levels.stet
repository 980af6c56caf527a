// The five kinds of bed, from the gentlest to the hardest.
import ./bed { Rows }
import ./solver { Reasoning }

// `flowers` is how many plants the setter shows. With `mixes`, some counts add up both genes.
// `what_ifs` is the fewest and the most times that the player has to suppose something.
pub table Level | rows: Rows | flowers: Size | most_counts: Int | mixes: Bool
    | what_ifs: (Int, Int) {
  window   | 3 | 5  | 4  | false | (0, 0)
  cottage  | 4 | 7  | 6  | false | (0, 0)
  kitchen  | 5 | 10 | 9  | true  | (0, 0)
  cloister | 6 | 14 | 13 | true  | (1, 3)
  abbey    | 7 | 19 | 17 | true  | (3, 8)
}

pub fn Level.reasoning(self) -> Reasoning {
  if @what_ifs.1 == 0 { :direct } else { :what_if }
}

pub table Level.title(self) -> Str {
  :window   => "Window box"
  :cottage  => "Cottage plot"
  :kitchen  => "Kitchen garden"
  :cloister => "Cloister"
  :abbey    => "Abbot's garden"
}

pub const last_number = 9999

pub type Number = Int where 1 <= it <= last_number

// Names a bed. The same name gives everyone the same puzzle.
pub data BedName { level: Level, number: Number }

// As it appears in the address, such as "kitchen-12".
pub fn BedName.slug(self) -> Text { "{@level.name}-{@number}" }

pub fn BedName.from_slug(slug: Str) -> BedName? {
  (level, some(number)) = slug.cut('-') else return none
  BedName { level: try Level.from_name(level), number: try Number.of(try number.to_int()) }
}

pub fn BedName.title(self) -> Text { "{@level.title()} {@number}" }

// The bed this many further on in the same level, if there is one.
pub fn BedName.plus(self, steps: i8) -> BedName? {
  BedName { ..self, number: try Number.of(@number + steps) }
}

// The first bed from this one on that hasn't been solved, or the level's last.
pub fn BedName.first_unsolved(self, solved: [BedName]) -> BedName {
  var name = self
  while solved.has(name) { name = name.plus(1) else break }
  name
}

test "a bed's name reads back from its slug" (name: BedName) {
  expect BedName.from_slug(name.slug()) == name
}

test "a slug that names no bed is refused" {
  for slug in ["", "abbey", "abbey-", "abbey-0", "abbey-10000", "abbey--1", "moon-1"] {
    expect BedName.from_slug(slug) is none
  }
}

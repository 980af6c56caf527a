// A plain search for a bed's answers, written from the brief alone. It reads only the fields of the
// clues, and has its own idea of parents, lines and inheritance. Don't let it call the game's code,
// or one slip would change both.
import ../bed { Line }
import ../clues { Clues, Counted }

// A pair is its number of weak copies. The pairs of a bed are listed in reading order, with each
// plant's color before its height.
pub data Unknown { choices: List<Int>, parents: (Int, Int)? }

pub data Sum { terms: List<Int>, total: Int }

// The row and place of each plant that's met by walking along a line from its first plant.
pub fn walk(line: Line, rows: Int) -> List<(Int, Int)> {
  (start, step) = match line.direction {
    :across => ((Int(line.number), 0), (0, 1))
    :down_right => ((0, Int(line.number)), (1, 0))
    :down_left => ((0, Int(line.number)), (1, -1))
  }

  plants = plants_of(rows)
  var met = List<(Int, Int)>(), at = start
  while plants.has(at) {
    met.push(at)
    at = (at.0 + step.0, at.1 + step.1)
  }

  met
}

pub fn plants_of(rows: Int) -> List<(Int, Int)> {
  var plants = List<(Int, Int)>()
  for row in 0..rows {
    for place in 0..rows - row { plants.push((row, place)) }
  }

  plants
}

fn position(rows: Int, plant: (Int, Int), gene: Int) -> Int {
  (plants_of(rows).find(plant) else panic("there's no such plant")) * 2 + gene
}

pub fn unknowns_of(clues: Clues) -> List<Unknown> {
  var unknowns = List<Unknown>()
  for (row, place) in plants_of(clues.rows) {
    flower = clues.flowers.first_where(seen => seen.spot.row == row and seen.spot.place == place)
    for gene, look in [flower?.color, flower?.height] {
      choices: List<Int> = match look {
        some(:strong) => [0, 1]
        some(:weak) => [2]
        none => [0, 1, 2]
      }

      parents = if row == 0 {
        none
      } else {
        above = [place, place + 1].map(side => position(clues.rows, (row - 1, side), gene))
        some((above[0], above[1]))
      }

      unknowns.push(Unknown { choices, parents })
    }
  }

  unknowns
}

pub table genes_of(counted: Counted) -> List<Int> {
  :color  => [0]
  :height => [1]
  :both   => [0, 1]
}

pub fn sums_of(clues: Clues) -> List<Sum> {
  clues.counts.map(count => {
    genes = genes_of(count.counted)
    plants = walk(count.line, clues.rows)
    terms = plants.flat_map(plant => genes.map(gene => position(clues.rows, plant, gene)))
    Sum { terms, total: count.weak }
  })
}

// Every way to fill in the bed that fits the clues.
pub fn answers(clues: Clues) -> List<List<Int>> {
  var chosen = List<Int>(), found = List<List<Int>>()
  search(unknowns_of(clues), sums_of(clues), edit chosen, edit found)
  found
}

fn search(unknowns: [Unknown], sums: [Sum], edit chosen: List<Int>, edit found: List<List<Int>>) {
  next = unknowns.get(chosen.size) else return found.push(chosen)
  for weak in next.choices {
    if next.parents is some((left, right)) and not can_inherit(chosen[left], chosen[right], weak) {
      continue
    }

    chosen.push(weak)
    if sums.all(sum => is_in_reach(sum, unknowns, chosen)) {
      search(unknowns, sums, edit chosen, edit found)
    }

    _ = chosen.pop()
  }
}

fn is_in_reach(sum: Sum, unknowns: [Unknown], chosen: [Int]) -> Bool {
  var least = 0, most = 0
  for at in sum.terms {
    choices = unknowns[at].choices
    least += chosen.get(at) else choices[0]
    most += chosen.get(at) else choices[choices.size - 1]
  }

  least <= sum.total <= most
}

pub fn can_inherit(left: Int, right: Int, weak: Int) -> Bool {
  copies(left).any(a => copies(right).any(b => a + b == weak))
}

// A pair's two copies, with 1 for a weak one.
table copies(weak: Int) -> [Int; 2] {
  0    => [0, 0]
  1    => [0, 1]
  else => [1, 1]
}

test "with no clues, the search finds each of Mendel's 15 families for each gene" {
  expect answers(Clues { rows: 2 }).size == 15 * 15
}

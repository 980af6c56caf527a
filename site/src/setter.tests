import ./levels { Number }
import ./sketch { count_of }

test "every level's beds are as it describes them" {
  for level in Level.all {
    for number in [1, 2, 3, 50, levels.last_number] {
      puzzle = set(BedName { level, number })
      clues = puzzle.clues
      expect clues.rows == level.rows
      expect Set.of(clues.flowers.map(flower => flower.spot)).size == level.flowers
      needs_what_if = Puzzle.checked(clues, puzzle.answer, :direct) is none
      expect needs_what_if == (level is :cloister | :abbey)
    }
  }
}

test "no count could be spared, and no line has more than two" (level: Level, number: Number) {
  set_time_limit(120s)
  puzzle = set(BedName { level, number })
  for at, count in puzzle.clues.counts {
    var fewer = copy puzzle.clues
    _ = fewer.counts.remove(at)
    expect Puzzle.checked(fewer, puzzle.answer, level.reasoning()) is none
    expect fewer.counts.count(other => other.line == count.line) <= 1
  }
}

test "a plain search finds one answer, and it's the setter's" {
  for level in [Level.window, :cottage, :kitchen] {
    for number in 1..=20 {
      puzzle = set(BedName { level, number })
      answer = bed.sites(level.rows).map(site => puzzle.answer.at(site).weak)
      expect search(puzzle.clues, bed.sites(level.rows), []) == [answer]
    }
  }
}

test "clues that are false, or leave a carrier undecided, make no puzzle" {
  puzzle = set(BedName { level: :window, number: 1 })
  expect Puzzle.checked(Clues { ..puzzle.clues, counts: [] }, puzzle.answer, :what_if) is none

  var untrue = puzzle.clues
  untrue.counts.push(count_of(:across, 0, :color, 7))
  expect Puzzle.checked(untrue, puzzle.answer, :what_if) is none
}

// Tries every number of weak copies at every site. It shares no reasoning with the solver.
fn search(clues: Clues, sites: [Site], chosen: List<Int>) -> List<List<Int>> {
  if chosen.size == sites.size { return [chosen] }
  [0, 1, 2]
    .map(weak => chosen + [weak])
    .filter(longer => is_last_choice_allowed(clues, sites, longer))
    .flat_map(longer => search(clues, sites, longer))
}

fn is_last_choice_allowed(clues: Clues, sites: [Site], chosen: [Int]) -> Bool {
  (site, weak) = (sites[chosen.size - 1], chosen[chosen.size - 1])
  if clues.flowers.first_where(flower => flower.spot == site.spot) is some(flower) {
    if (flower.look(site.gene) == :weak) != (weak == 2) { return false }
  }

  if site.spot.row > 0 {
    // Each row has two sites for each plant, so the parents are about a row's length back.
    left = chosen.size - 1 - 2 * (clues.rows - site.spot.row + 1)
    can_inherit = gifts(chosen[left]).any(a => gifts(chosen[left + 2]).any(b => a + b == weak))
    if not can_inherit { return false }
  }

  clues.counts.all(count => {
    counted = List.filled_by(sites.size, i => i).filter(i => count.covers(sites[i]))
    counted.last() != chosen.size - 1 or counted.sum(i => chosen[i]) == count.weak
  })
}

// How many weak copies a parent can hand down.
table gifts(weak: Int) -> List<Int> {
  0    => [0]
  1    => [0, 1]
  else => [1]
}

import ./levels { Number }
import ./test_helpers/plain
import ./test_helpers/sketch { count_of, site_at }

test "every level's beds are as it describes them" {
  for level in Level.all {
    for number in [1, 2, 3, 50, levels.last_number] {
      puzzle = set(BedName { level, number })
      clues = puzzle.clues
      expect clues.rows == level.rows
      expect Set.of(clues.flowers.map(flower => flower.spot)).size == level.flowers
      needs_what_if = Puzzle.checked(clues, puzzle.peek(), :direct) is none
      expect needs_what_if == (level is :cloister | :abbey)
    }
  }
}

test "a level's reasoning needs each count, and no line has over two" (
  level: Level,
  number: Number,
) {
  set_time_limit(120s)
  puzzle = set(BedName { level, number })
  for at, count in puzzle.clues.counts {
    var fewer = copy puzzle.clues
    _ = fewer.counts.remove(at)
    expect Puzzle.checked(fewer, puzzle.peek(), level.reasoning()) is none
    expect fewer.counts.count(other => other.line == count.line) <= 1
  }
}

test "a count that the level's reasoning needs may still not be needed for a single answer" {
  clues = set(BedName { level: :cottage, number: 3 }).clues
  is_spare = List.filled_by(clues.counts.size, at => {
    var fewer = copy clues
    _ = fewer.counts.remove(at)
    plain.answers(fewer).size == 1
  })

  expect is_spare.find(true) == 2 and is_spare.count(spare => spare) == 1
}

test "a plain search finds one answer, and it's the setter's" {
  set_time_limit(5m)
  level = each(Level.all)
  for number in 1..=20 {
    puzzle = set(BedName { level, number })
    answer = bed.sites(level.rows).map(site => puzzle.peek().at(site).weak)
    expect plain.answers(puzzle.clues) == [answer]
  }
}

test "clues that are false, or leave a carrier undecided, make no puzzle" {
  puzzle = set(BedName { level: :window, number: 1 })
  expect Puzzle.checked(Clues { ..puzzle.clues, counts: [] }, puzzle.peek(), :what_if) is none

  var untrue = copy puzzle.clues
  untrue.counts.push(count_of(:across, 0, :color, 7))
  expect Puzzle.checked(untrue, puzzle.peek(), :what_if) is none
}

test "a count of one plant makes no puzzle, even if it's true, since it would have no tag" {
  puzzle = set(BedName { level: :window, number: 1 })
  var clues = copy puzzle.clues
  clues.counts.push(count_of(:across, 2, :color, puzzle.peek().at(site_at(2, 0)).weak))
  expect clues.are_true_of(puzzle.peek()) and Puzzle.checked(clues, puzzle.peek(), :direct) is none
}

import ./levels { BedName, Level, Number }
import ./setter
import ./sketch { site_at, small_puzzle }

test "a wrong note is pointed out, even if it breaks no rule yet" {
  var board = Board(small_puzzle())
  board.write(site_at(0, 2), :both_strong)
  expect board.broken_rules().is_empty()
  expect hint_for(board) == :mistake(site_at(0, 2))
}

// The notes may be right or wrong, and out of the order in which the solver would find them.
test "hints alone finish any bed, whatever is on it" (
  level: Level,
  number: Number,
  start: List<Finding>,
) {
  set_time_limit(120s)
  var board = Board(setter.set(BedName { level, number }), written: start)
  while hint_for(board) is some(hint) {
    before = copy board.notes
    for finding in hint.remedy(board) { board.write(finding.site, finding.note) }
    expect board.notes != before
  }

  expect board.is_solved()
}

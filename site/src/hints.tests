import random
import ./explain
import ./levels { BedName, Level, Number }
import ./notes { Note }
import ./setter
import ./sketch { site_at, small_puzzle }

test "a wrong note is pointed out, even if it breaks no rule yet" {
  var board = Board(small_puzzle())
  board.write(site_at(0, 2), :both_strong)
  expect board.broken_rules().is_empty()
  expect hint_for(board) == :mistake(site_at(0, 2))
}

// Writes any note at about a third of the sites, so that some are wrong, and the right ones are out
// of the order in which the solver would find them.
fn scribble_on(edit board: Board, seed: u32) {
  var rng = random.new(seed)
  for site in bed.sites(board.rows()) {
    if rng.below(3) == 0 { board.write(site, Note.all[rng.below(Note.all.size)]) }
  }
}

test "hints alone finish any bed, whatever is on it" (level: Level, number: Number, seed: u32) {
  set_time_limit(120s)
  var board = Board(setter.set(BedName { level, number }))
  scribble_on(edit board, seed)
  while hint_for(board) is some(hint) {
    expect not explain.nudge(hint, level.rows).is_empty()
    if hint is :deduction(deduction) {
      expect 2 <= explain.argument(deduction, board.notes, level.rows).size <= 5
    }

    before = copy board.notes
    for finding in hint.remedy(board) { board.write(finding.site, finding.note) }
    expect board.notes != before
  }

  expect board.is_solved()
}

import ./explain
import ./levels { BedName, Level, Number }
import ./setter
import ./test_helpers/beds { scribbled }
import ./test_helpers/sketch { site_at, small_puzzle }
import ./wording

test "a wrong note is pointed out, even if it breaks no rule yet" {
  var board = Board(small_puzzle())
  board.write(site_at(0, 2), :both_strong)
  expect board.broken_rules().is_empty()
  expect hint_for(board) == :mistake(site_at(0, 2))
}

fn words_for(finding: Finding) -> Text {
  (plant, pair) = (wording.plant_name(finding.site.spot), finding.note.spelled(finding.site.gene))
  if pair.has('?') { "{plant} has a {pair.replace("?", "")}" } else { "{plant} is {pair}" }
}

test "hints alone finish any bed, whatever is on it" (level: Level, number: Number, seed: u32) {
  set_time_limit(120s)

  // Some notes are wrong, and the right ones are out of the order in which the solver finds them.
  var board = scribbled(BedName { level, number }, seed, untouched: 2)
  while hint_for(board) is some(hint) {
    expect not explain.nudge(hint, level.rows).is_empty()
    if hint is :deduction(deduction) {
      paragraphs = explain.argument(deduction, board.notes, level.rows)
      expect 2 <= paragraphs.size <= 5
      expect paragraphs.size == match deduction {
        :direct(_) => 2
        :what_if(_, refutation, _) => refutation.steps.size + 3
      }

      // The last paragraph tells of each note that "Write it in" writes.
      for finding in hint.remedy(board) {
        expect paragraphs[paragraphs.size - 1].contains(words_for(finding))
      }
    }

    // "Show me" pencils what the steps found and no more, and ruling it out follows the hint.
    if hint is :deduction(:what_if(supposed, refutation, _)) {
      trial = hint.as_trial(board) else panic("it can't be shown")
      found = [supposed] + refutation.steps.flat_map(step => step.findings)
      expect trial.board.notes == solver.with_findings(board.notes, found)
      expect trial.ended(:rule_out)?.notes == board.after_writing(hint.remedy(board)).notes
    }

    before = copy board.notes
    for finding in hint.remedy(board) { board.write(finding.site, finding.note) }
    expect board.notes != before
  }

  expect board.is_solved()
}

// This one was checked by hand. Its second step rests on the first, and its end on both.
test "a what-if of two steps shows them both, in order" {
  var board = Board(setter.set(BedName { level: :cloister, number: 3 }))
  loop {
    hint = hint_for(board) else panic("the bed needed no such what-if")
    if hint is :deduction(deduction)
        and deduction is :what_if(_, refutation, _)
        and refutation.steps.size == 2 {
      expect explain.argument(deduction, board.notes, 6) == [
        "Suppose A3 is TT.",
        "The line from A3 to C1 holds 7 weak copies of the two genes together, which takes every one of its open copies. Then B2 is Tt, C1 is pp and C1 is Tt.",
        "B2 has a t that can't have come from A3, which is TT. Then A2 is Tt.",
        "The line from A2 to E2 holds 2 weak height copies, but its plants have 3.",
        "That can't be, so A3 is Tt.",
      ]
      return
    }

    board = board.after_writing(hint.remedy(board))
  }
}

// The lemmas behind the claims in trial.stet.
part of trial

proof fn refuted_when_forced_breaks(trial: Trial) {
  spec rules = trial.ink.puzzle.rules
  claim trial.is_refuted() == not breaks_none(rules, trial.forced())
  claim if breaks_none(rules, trial.board.notes) { not trial.is_refuted() }

  forcing.stays_broken(rules, trial.forced(), trial.board.notes)
  prove every notes: Notes {
    if includes_all(notes, trial.forced()) and breaks_none(rules, notes) {
      breaks_none(rules, trial.forced())
    }
  } by {
    forcing.stays_broken(rules, trial.forced(), notes)
  }
}

// A trial whose pencil is just a hint's supposition and steps is refuted.
proof fn shown_is_refuted(trial: Trial, refutation: Refutation) {
  spec rules = trial.ink.puzzle.rules
  spec start = with_findings(trial.ink.notes, [trial.supposed])
  spec imagined = after_steps(start, refutation.steps)

  require leads_to(refutation.steps, refutation.broken, rules, start)
  require every site: Site { trial.board.notes.at(site) == imagined.at(site) }

  claim trial.is_refuted()

  forcing.steps_are_forced(refutation.steps, refutation.broken, rules, start, trial.ink.rows())
  prove every notes: Notes {
    if includes_all(notes, start) and has_all_forced(notes, rules, trial.board.notes) {
      not breaks_none(rules, notes)
    }
  } by {
    forcing.stays_broken(rules, imagined, notes)
  }
}

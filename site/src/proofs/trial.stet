// The lemma behind the claims in trial.stet.
part of trial

proof fn refuted_when_forced_breaks(trial: Trial) {
  spec rules = trial.ink.puzzle.rules
  claim trial.is_refuted() == not breaks_none(rules, trial.forced())
  claim if breaks_none(rules, trial.board.notes) { not trial.is_refuted() }

  forcing.stays_broken(rules, trial.forced(), trial.board.notes)
  prove every notes: Notes {
    if includes_all(notes, trial.forced()) and breaks_none(rules, notes) {
      breaks_none(rules, trial.forced())
    }
  } by {
    forcing.stays_broken(rules, trial.forced(), notes)
  }
}

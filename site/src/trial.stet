// A "what if?" that the player tries out in pencil, on top of their notes in ink.
import ./bed { Site }
import ./board { Board }
import ./forcing { has_all_forced, steps_are_forced, with_forced }
import ./genes { Pair }
import ./notes { Note, Notes, agrees, includes_all }
import ./rules { Finding }
import ./solver {
  Refutation, after_steps, are_written, breaks_none, leads_to, with_findings, with_steps,
}

part proofs/trial

// `board` has the ink and the pencil together.
pub type Trial {
  pub readonly ink: Board,
  pub readonly supposed: Finding,
  pub readonly board: Board,
}
  claim can_begin(@ink) and can_suppose(@ink, @supposed)
  claim identical(@board.puzzle, @ink.puzzle)
  // Pencil only adds to the ink, and the supposition can't be rubbed out.
  claim includes_all(@board.notes, @ink.notes)
  claim @board.notes.at(@supposed.site).includes(@supposed.note)

// If the ink broke a rule by itself, any supposition would seem to be refuted.
pub fn can_begin(ink: Board) -> Bool { not ink.is_solved() and ink.broken_rules().is_empty() }

// A supposition has to say more than the ink does.
pub fn can_suppose(ink: Board, supposed: Finding) -> Bool {
  inked = ink.notes.at(supposed.site)
  supposed.site.spot.is_in(ink.rows()) and supposed.note.includes(inked) and supposed.note != inked
}

pub fn Trial.begin(ink: Board, supposed: Finding) -> Trial? {
  claim (result is not none) == (can_begin(ink) and can_suppose(ink, supposed))

  // The supposition is all the pencil that there is.
  claim if result is some(trial) {
    identical(trial.ink, ink)
      and trial.supposed == supposed
      and every site: Site { trial.board.notes.at(site) == trial.beneath(site) }
  }

  if not can_begin(ink) or not can_suppose(ink, supposed) { return none }
  Trial { ink, supposed, board: ink.after_writing([supposed]) }
}

// What rubbing out goes back to.
pub fn Trial.beneath(self, site: Site) -> Note {
  if site == @supposed.site { @supposed.note } else { @ink.notes.at(site) }
}

pub fn Trial.can_pencil(self, site: Site, note: Note) -> Bool {
  site.spot.is_in(@ink.rows()) and note.includes(@beneath(site))
}

// The same trial with these notes in pencil, apart from any that it has to refuse.
pub fn Trial.after_penciling(self, entries: [Finding]) -> Trial {
  // Penciling never changes the ink.
  claim identical(result.ink, @ink) and result.supposed == @supposed

  // Nothing is penciled that wasn't asked for.
  claim every site: Site {
    if any entry in entries { entry.site == site and @can_pencil(site, entry.note) } {
      entries.has(Finding { site, note: result.board.notes.at(site) })
    } else {
      result.board.notes.at(site) == @board.notes.at(site)
    }
  }

  allowed = entries.filter(entry => @can_pencil(entry.site, entry.note))
  Trial { ..self, board: @board.after_writing(allowed) }
}

// The pencil that's been added since the supposition.
pub fn Trial.penciled(self) -> List<Finding> {
  // This is what's saved, so it has to bring back all the pencil.
  claim Trial.begin(@ink, @supposed) is some(begun) and every site: Site {
    begun.after_penciling(result).board.notes.at(site) == @board.notes.at(site)
  }

  bed.sites(@ink.rows())
    .filter(site => @board.notes.at(site) != @beneath(site))
    .map(site => Finding { site, note: @board.notes.at(site) })
}

pub spec fn Trial.supposes_truly(self) -> Bool {
  @supposed.note.allows(@ink.puzzle.solution().at(@supposed.site))
}

// The ink, the supposition, and the penciled copies that are forced.
fn Trial.forced(self) -> Notes {
  claim if @ink.is_right() and @supposes_truly() { agrees(result, @ink.puzzle.solution()) }

  with_forced(@ink.puzzle.rules, with_findings(@ink.notes, [@supposed]), @board.notes)
}

// With `unforced`, a rule is broken, but not by forced copies alone. It names a pair in that rule.
pub type Verdict = unbroken | unforced(Site) | refuted

// There's no way to take the ink, the supposition and all the pencil that they force, and still
// keep every rule.
pub spec fn Trial.is_refuted(self) -> Bool {
  every notes: Notes {
    if includes_all(notes, with_findings(@ink.notes, [@supposed]))
        and has_all_forced(notes, @ink.puzzle.rules, @board.notes) {
      not breaks_none(@ink.puzzle.rules, notes)
    }
  }
}

pub fn Trial.verdict(self) -> Verdict {
  claim (result == :refuted) == @is_refuted()
  claim if @ink.is_right() and @supposes_truly() { result != :refuted }
  claim (result == :unbroken) == breaks_none(@ink.puzzle.rules, @board.notes)
  claim if result is :unforced(site) {
    @forced().at(site) != @board.notes.at(site)
      and any rule in @board.broken_rules() { rule.sites().has(site) }
  }

  proof refuted_when_forced_breaks(self)
  broken = @board.broken_rules().first() else return :unbroken
  prove @board.broken_rules().has(broken)
  forced = @forced()
  if @ink.puzzle.rules.any(rule => rule.is_broken(forced)) { return :refuted }
  guess = broken.sites().first_where(site => forced.at(site) != @board.notes.at(site))
  proof if guess is none { rules.reads_its_own_sites(broken, forced, @board.notes) }
  :unforced(guess else panic("the forced copies break this rule too"))
}

// The trial that has a hint's supposition and steps in pencil.
pub fn Trial.showing(ink: Board, supposed: Finding, refutation: Refutation) -> Trial? {
  claim (result is not none) == (can_begin(ink) and can_suppose(ink, supposed))
  claim if result is some(trial) { identical(trial.ink, ink) and trial.supposed == supposed }

  spec start = with_findings(ink.notes, [supposed])
  claim if result is some(trial)
      and leads_to(refutation.steps, refutation.broken, ink.puzzle.rules, start) {
    trial.is_refuted() and every site: Site {
      trial.board.notes.at(site) == with_steps(start, refutation.steps).at(site)
    }
  }

  begun = try Trial.begin(ink, supposed)
  imagined = with_steps(with_findings(ink.notes, [supposed]), refutation.steps)
  entries = bed.sites(ink.rows()).map(site => Finding { site, note: imagined.at(site) })
  shown = begun.after_penciling(entries)
  proof if leads_to(refutation.steps, refutation.broken, ink.puzzle.rules, start) {
    steps_are_forced(refutation.steps, refutation.broken, ink.puzzle.rules, start, ink.rows())
    shown_is_refuted(shown, refutation)
  }

  shown
}

// What's left if the supposition is false. No note says "PP or pp", so then it's none.
pub fn Trial.opposite(self) -> Finding? {
  claim (result is none)
    == (@ink.notes.at(@supposed.site) == :blank and @supposed.note == :one_of_each)
  claim if result is some(left) {
    left.site == @supposed.site and every pair: Pair {
      left.note.allows(pair)
        == (@ink.notes.at(left.site).allows(pair) and not @supposed.note.allows(pair))
    }
  }

  Finding { ..@supposed, note: try @ink.notes.at(@supposed.site).without(@supposed.note) }
}

pub type Ending = drop | keep | rule_out

// The ink that's left when the trial ends in this way, or none if that isn't offered.
pub fn Trial.ended(self, ending: Ending) -> Board? {
  claim match (ending, result) {
    (:drop, some(after)) => identical(after, @ink)
    (:keep, some(after)) => identical(after, @board)
    (:rule_out, some(after)) => @is_refuted()
      and @opposite() is some(opposite)
      and are_written([opposite], @ink.notes, after.notes)
    (_, none) => ending == :rule_out and (not @is_refuted() or @opposite() is none)
  }

  // If the ink is right, "Rule it out" never writes a wrong note, whatever has been penciled.
  claim if ending == :rule_out and @ink.is_right() and result is some(after) { after.is_right() }

  match ending {
    :drop => @ink
    :keep => @board
    :rule_out => if @verdict() == :refuted { @ink.after_writing([try @opposite()]) } else { none }
  }
}

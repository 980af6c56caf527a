// A "what if?" that the player tries out in pencil, on top of their notes in ink.
import ./bed { Site }
import ./board { Board }
import ./notes { Note, Notes, includes_all }
import ./rules { Finding }

// `board` has the ink and the pencil together.
pub type Trial {
  pub readonly ink: Board,
  pub readonly supposed: Finding,
  pub readonly board: Board,
}
  claim can_begin(@ink) and can_suppose(@ink, @supposed)
  claim identical(@board.puzzle, @ink.puzzle)
  // Pencil only adds to the ink, and the supposition can't be rubbed out.
  claim includes_all(@board.notes, @ink.notes)
  claim @board.notes.at(@supposed.site).includes(@supposed.note)

// If the ink broke a rule by itself, any supposition would seem to be refuted.
pub fn can_begin(ink: Board) -> Bool { not ink.is_solved() and ink.broken_rules().is_empty() }

// A supposition has to say more than the ink does.
pub fn can_suppose(ink: Board, supposed: Finding) -> Bool {
  inked = ink.notes.at(supposed.site)
  supposed.site.spot.is_in(ink.rows()) and supposed.note.includes(inked) and supposed.note != inked
}

pub fn Trial.begin(ink: Board, supposed: Finding) -> Trial? {
  claim (result is not none) == (can_begin(ink) and can_suppose(ink, supposed))

  // The supposition is all the pencil that there is.
  claim if result is some(trial) {
    identical(trial.ink, ink)
      and trial.supposed == supposed
      and every site: Site { trial.board.notes.at(site) == trial.beneath(site) }
  }

  if not can_begin(ink) or not can_suppose(ink, supposed) { return none }
  Trial { ink, supposed, board: ink.after_writing([supposed]) }
}

// What rubbing out goes back to.
pub fn Trial.beneath(self, site: Site) -> Note {
  if site == @supposed.site { @supposed.note } else { @ink.notes.at(site) }
}

pub fn Trial.can_pencil(self, site: Site, note: Note) -> Bool {
  site.spot.is_in(@ink.rows()) and note.includes(@beneath(site))
}

// The same trial with these notes in pencil, apart from any that it has to refuse.
pub fn Trial.after_penciling(self, entries: [Finding]) -> Trial {
  // Penciling never changes the ink.
  claim identical(result.ink, @ink) and result.supposed == @supposed

  // Nothing is penciled that wasn't asked for.
  claim every site: Site {
    if any entry in entries { entry.site == site and @can_pencil(site, entry.note) } {
      entries.has(Finding { site, note: result.board.notes.at(site) })
    } else {
      result.board.notes.at(site) == @board.notes.at(site)
    }
  }

  allowed = entries.filter(entry => @can_pencil(entry.site, entry.note))
  Trial { ..self, board: @board.after_writing(allowed) }
}

// The pencil that's been added since the supposition.
pub fn Trial.penciled(self) -> List<Finding> {
  // This is what's saved, so it has to bring back all the pencil.
  claim Trial.begin(@ink, @supposed) is some(begun) and every site: Site {
    begun.after_penciling(result).board.notes.at(site) == @board.notes.at(site)
  }

  bed.sites(@ink.rows())
    .filter(site => @board.notes.at(site) != @beneath(site))
    .map(site => Finding { site, note: @board.notes.at(site) })
}

pub type Ending = drop | keep

// The ink that's left when the trial ends in this way.
pub fn Trial.ended(self, ending: Ending) -> Board {
  claim if ending == :drop { identical(result, @ink) }
  claim if ending == :keep { identical(result, @board) }

  match ending {
    :drop => @ink
    :keep => @board
  }
}

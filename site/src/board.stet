// A puzzle with the player's notes on it.
import ./bed { Line, Rows, Site, Spot }
import ./genes { Gene }
import ./notes { Note, Notes, agrees }
import ./puzzle { Puzzle }
import ./rules { Finding, Rule, Tally, is_bearable }

pub type Board { pub readonly puzzle: Puzzle, pub readonly notes: Notes }
  // What the flowers show can't be rubbed out or contradicted.
  claim every site: Site { @notes.at(site).includes(@puzzle.given.at(site)) }
  claim every site: Site {
    site.spot.is_in(@puzzle.clues.rows) or @notes.at(site) == @puzzle.given.at(site)
  }

// A board with these notes written on it, apart from any that it has to refuse.
pub fn Board.new(puzzle: Puzzle, written: [Finding] = []) -> Board {
  claim identical(result.puzzle, puzzle) and result.has_written(written, puzzle.given)

  Board { puzzle, notes: puzzle.given }.after_writing(written)
}

// The same board with some more notes.
pub fn Board.after_writing(self, entries: [Finding]) -> Board {
  claim identical(result.puzzle, @puzzle) and result.has_written(entries, @notes)

  var board = self
  for at, entry in entries {
    invariant identical(board.puzzle, @puzzle) and board.has_written(entries[..at], @notes)

    board.write(entry.site, entry.note)
  }

  board
}

// Each pair has a note from these entries if one can be written there, or else is as it was before.
pub spec fn Board.has_written(self, entries: [Finding], before: Notes) -> Bool {
  every site: Site {
    if any entry in entries { entry.site == site and @can_write(site, entry.note) } {
      entries.has(Finding { site, note: @notes.at(site) })
    } else {
      @notes.at(site) == before.at(site)
    }
  }
}

pub fn Board.rows(self) -> Rows { @puzzle.clues.rows }

// The player has made no mistake so far.
pub spec fn Board.is_right(self) -> Bool { agrees(@notes, @puzzle.solution()) }

pub fn Board.can_write(self, site: Site, note: Note) -> Bool {
  site.spot.is_in(@rows()) and note.includes(@puzzle.given.at(site))
}

pub fn Board.write(edit self, site: Site, note: Note) {
  claim @notes.at(site) == if old @can_write(site, note) { note } else { old @notes.at(site) }
  claim every other: Site { other == site or @notes.at(other) == old @notes.at(other) }

  if @can_write(site, note) { @notes.set(site, note) }
}

// The notes that the player has added.
pub fn Board.written(self) -> List<Finding> {
  // This is what's saved, so it has to bring back every note.
  claim every site: Site {
    Board(@puzzle, written: result).notes.at(site) == @notes.at(site)
  }

  bed.sites(@rows())
    .filter(site => @notes.at(site) != @puzzle.given.at(site))
    .map(site => Finding { site, note: @notes.at(site) })
}

pub fn Board.broken_rules(self) -> List<Rule> {
  claim every rule: Rule {
    result.has(rule) == (@puzzle.rules.has(rule) and rule.is_broken(@notes))
  }

  // A player who has made no mistake is never told of one.
  claim if @is_right() { result.is_empty() }

  // One who has filled the bed wrongly is always told of something.
  claim if @is_full() and not @is_solved() { not result.is_empty() }

  @puzzle.rules.filter(rule => rule.is_broken(@notes))
}

// The answer is never consulted here, so that a bloom can't be used to try out guesses.
pub type Growth = growing | blooming | wilted

// A plant blooms once both its pairs are settled, and wilts if its parents couldn't have borne it.
pub fn Board.growth(self, spot: Spot) -> Growth {
  spec is_settled = every gene: Gene { @notes.at(Site { spot, gene }).pair is not none }
  spec is_impossible = spot.is_in(@rows()) and any gene: Gene {
    Site { spot, gene }.parents() is some((left, right))
      and not is_bearable(@notes.at(left), @notes.at(right), @notes.at(Site { spot, gene }))
  }

  claim (result == :wilted) == is_impossible
  claim (result == :blooming) == (is_settled and not is_impossible)

  // A player who has made no mistake sees each settled plant bloom, and none wilt.
  claim if @is_right() {
    result == if is_settled { :blooming } else { :growing }
  }

  if @broken_rules().any(rule => rule is :cross(cross) and cross.offspring.spot == spot) {
    :wilted
  } else if Gene.all.all(gene => @notes.at(Site { spot, gene }).is_settled()) {
    :blooming
  } else {
    :growing
  }
}

pub fn Board.blooms(self) -> Int {
  claim if @is_solved() { result == bed.spots(@rows()).size }

  bed.spots(@rows()).count(spot => @growth(spot) == :blooming)
}

pub fn Board.tallies(self) -> List<Tally> {
  claim every tally: Tally { result.has(tally) == @puzzle.rules.has(:tally(tally)) }

  @puzzle.rules.filter_map(rule => if rule is :tally(tally) { tally } else { none })
}

// The tags that hang on a line are the puzzle's counts for that line, and each takes in all of it.
pub fn Board.tallies_on(self, line: Line) -> List<Tally> {
  claim every count in @puzzle.clues.counts {
    if count.line == line {
      any tally in result { tally.count == count }
    }
  }

  claim every tally in result {
    tally.count.line == line and @puzzle.clues.counts.has(tally.count) and tally.is_whole(@rows())
  }

  @tallies().filter(tally => tally.count.line == line)
}

pub type Standing = open | met | broken

// A tag is broken if no way of filling in its line gives its count, and met once the line is full
// and does give it.
pub fn Board.standing(self, tally: Tally) -> Standing {
  spec is_full = every site in tally.sites { @notes.at(site).pair is not none }
  claim (result == :broken) == not tally.can_be_met(@notes)
  claim (result == :met)
    == (is_full and tally.sites.sum(site => @notes.at(site).weak) == tally.count.weak)

  // A player who has made no mistake never sees a red tag, and sees a tick on each full line.
  claim if @is_right() and @puzzle.rules.has(:tally(tally)) {
    result == if is_full { :met } else { :open }
  }

  proof rules.unbroken_can_be_met(tally, @notes)
  if Rule.tally(tally).is_broken(@notes) {
    :broken
  } else if tally.sites.all(site => @notes.at(site).is_settled()) {
    :met
  } else {
    :open
  }
}

// How many plants are noted as having a weak copy that a strong one hides.
pub fn Board.carriers(self) -> Int {
  bed.spots(@rows())
    .count(spot => Gene.all.any(gene => @notes.at(Site { spot, gene }) == :one_of_each))
}

pub fn Board.is_full(self) -> Bool { bed.sites(@rows()).all(site => @notes.at(site).is_settled()) }

// The bed is solved when it's full and breaks no rule, and that can only be the one answer.
pub fn Board.is_solved(self) -> Bool {
  claim result == every site: Site {
    if site.spot.is_in(@rows()) { @notes.at(site).pair == @puzzle.solution().at(site) }
  }

  claim result == (@is_full() and @is_right())

  if not @is_full() or @puzzle.rules.any(rule => rule.is_broken(@notes)) { return false }
  proof puzzle.is_the_answer(@puzzle, @notes)
  true
}

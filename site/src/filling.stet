// "Fill the rest", which settles a line whose tag needs its open copies all strong, or all weak.
import ./bed { Site }
import ./board { Board }
import ./genes { Allele }
import ./notes { Note, Notes, includes_all }
import ./rules { Finding, Tally }

// What every open copy on the line has to be, or none if there's no such filling to offer.
pub fn rest_of(tally: Tally, notes: Notes) -> Allele? {
  spec found = tally.sites.sum(site => notes.at(site).weak)
  spec open = tally.sites.sum(site => notes.at(site).open())
  claim (result == :strong) == (open > 0 and found == tally.count.weak)
  claim (result == :weak) == (open > 0 and found + open == tally.count.weak)

  match (tally.spare_weak(notes), tally.spare_strong(notes)) {
    (0, strong) if strong > 0 => :strong
    (weak, 0) if weak > 0 => :weak
    else => none
  }
}

// The board with the rest of this line filled, or none if that isn't offered.
pub fn filled(board: Board, tally: Tally) -> Board? {
  require board.tallies().has(tally)

  claim (result is none) == (rest_of(tally, board.notes) is none)

  // It changes only open copies that its tag counts, and leaves that tag met.
  claim if result is some(after) {
    identical(after.puzzle, board.puzzle)
      and includes_all(after.notes, board.notes)
      and after.standing(tally) == :met
      and every site: Site {
        tally.count.covers(site) or after.notes.at(site) == board.notes.at(site)
      }
  }

  // If the notes are right, it never writes a wrong one.
  claim if board.is_right() and result is some(after) { after.is_right() }

  rest = try rest_of(tally, board.notes)
  entries = tally.sites.map(site => Finding { site, note: completed(board.notes.at(site), rest) })
  written = board.after_writing(entries)
  prove every site in tally.sites {
    written.notes.at(site) == completed(board.notes.at(site), rest)
  }

  proof meets_the_count(tally, board.notes, written.notes, rest)
  written
}

proof fn meets_the_count(tally: Tally, before: Notes, after: Notes, rest: Allele) {
  require rest_of(tally, before) == rest
  require every site in tally.sites { after.at(site) == completed(before.at(site), rest) }
  claim tally.written_weak(after) == tally.count.weak

  // Each pair ends with the fewest weak copies that it could have had, or each with the most.
  if rest == :strong {
    sum_same(tally.sites, site => after.at(site).weak, site => before.at(site).weak)
  } else {
    sum_same(tally.sites, site => after.at(site).weak, site => 2 - before.at(site).strong)
  }
}

// The note with each of its open copies made this kind.
table completed(note: Note, rest: Allele) -> Note {
  :blank or :one_strong | :strong => :both_strong
  :one_weak             | :strong => :one_of_each
  :blank or :one_weak   | :weak   => :both_weak
  :one_strong           | :weak   => :one_of_each
  _                     | _       => note
}

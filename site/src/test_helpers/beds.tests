// Beds for the tests to play in.
import random
import ../bed
import ../board { Board }
import ../levels { BedName }
import ../notes { Note }
import ../setter

pub const window_1 = "/?bed=window-1"

// The pairs that the first window box's flowers leave open, in reading order.
pub const window_answer: List<(Text, Text)> = [
  ("A1", "TT"), ("A2", "Pp tt"), ("A3", "Pp Tt"), ("B1", "Pp Tt"), ("B2", "PP"), ("C1", "PP Tt"),
]

// The answer to the first cottage plot, which was worked out by hand from its flowers and tags.
pub const cottage_answer: List<(Text, Text)> = [
  ("A1", "PP"), ("A2", "PP tt"), ("A3", "Tt"), ("A4", "Pp Tt"), ("B1", "PP"), ("B2", "Pp Tt"),
  ("B3", "TT"), ("C1", "Pp Tt"), ("C2", "Pp TT"), ("D1", "Pp TT"),
]

// A bed with notes at random. For each pair that gets any note at all, about `right` pairs get the
// answer, and `untouched` get nothing.
pub fn scribbled(name: BedName, seed: u32, right: Int = 0, untouched: Int = 0) -> Board {
  var board = Board(setter.set(name)), rng = random.new(seed)
  for site in bed.sites(board.rows()) {
    roll = rng.below(1 + right + untouched)
    if roll == 0 {
      board.write(site, Note.all[rng.below(Note.all.size)])
    } else if roll <= right {
      board.write(site, Note.of_pair(board.puzzle.peek().at(site)))
    }
  }

  board
}

// What's known about the pairs so far. The player and the solver keep the same kind of notes.
import ./bed { Chart, Site }
import ./genes { Allele, Gene, Pair }

// How many copies of a pair are known to be strong, and how many weak. The rest are open.
pub table Note | strong: Int | weak: Int | pair: Pair? {
  blank        | 0           | 0         | none
  one_strong   | 1           | 0         | none
  one_weak     | 0           | 1         | none
  both_strong  | 2           | 0         | :pure_strong
  one_of_each  | 1           | 1         | :carrier
  both_weak    | 0           | 2         | :pure_weak
}

pub type Notes = Chart<Note>

// The pair that each plant really has.
pub type Garden = Chart<Pair>

// It's none if that's more than two copies.
pub table Note.with_copies(strong: Int, weak: Int) -> Note? {
  0 | 0 => :blank
  1 | 0 => :one_strong
  0 | 1 => :one_weak
  2 | 0 => :both_strong
  1 | 1 => :one_of_each
  0 | 2 => :both_weak
  _ | _ => none
}

pub table Note.of_pair(pair: Pair) -> Note {
  :pure_strong => :both_strong
  :carrier     => :one_of_each
  :pure_weak   => :both_weak
}

// All that can be told from a plant's looks.
pub fn Note.of_look(look: Allele) -> Note {
  claim every pair: Pair { result.allows(pair) == (pair.look() == look) }

  if look == :strong { :one_strong } else { :both_weak }
}

pub fn Note.open(self) -> Int { 2 - @strong - @weak }

pub fn Note.is_settled(self) -> Bool { @open() == 0 }

pub fn Note.allows(self, pair: Pair) -> Bool { @strong <= pair.strong and @weak <= pair.weak }

// Whether this note says all that the other one does.
pub fn Note.includes(self, other: Note) -> Bool { @strong >= other.strong and @weak >= other.weak }

// Both notes together, or none if they contradict each other.
pub fn Note.merged(self, other: Note) -> Note? {
  claim every pair: Pair {
    (@allows(pair) and other.allows(pair)) == (result is some(both) and both.allows(pair))
  }

  Note.with_copies(max(@strong, other.strong), max(@weak, other.weak))
}

// The note that allows just what this one does and the other doesn't, if there is such a note.
pub fn Note.without(self, other: Note) -> Note? {
  claim every note: Note {
    (result == note) == every pair: Pair {
      note.allows(pair) == (@allows(pair) and not other.allows(pair))
    }
  }

  Note.all.first_where(note => {
    Pair.all.all(pair => note.allows(pair) == (@allows(pair) and not other.allows(pair)))
  })
}

// How the plant looks, if the note is enough to tell.
pub fn Note.look(self) -> Allele? {
  claim every look: Allele {
    (result == look) == (every pair in Pair.all { not @allows(pair) or pair.look() == look })
  }

  if @strong > 0 { :strong } else if @weak == 2 { :weak } else { none }
}

// Such as "Pp", or "T?" when one copy is still open.
pub fn Note.spelled(self, gene: Gene) -> Text {
  gene.letter(:strong).repeat(@strong) + "?".repeat(@open()) + gene.letter(:weak).repeat(@weak)
}

// Whether every note is true of this garden.
pub spec fn agrees(notes: Notes, garden: Garden) -> Bool {
  every site: Site { notes.at(site).allows(garden.at(site)) }
}

// Whether the first notes say all that the second do.
pub spec fn includes_all(more: Notes, less: Notes) -> Bool {
  every site: Site { more.at(site).includes(less.at(site)) }
}

expect Note.all.map(note => note.spelled(:height)) == ["??", "T?", "?t", "TT", "Tt", "tt"]
expect Note.one_strong.merged(:one_weak) == :one_of_each
expect Note.one_strong.merged(:both_weak) is none

expect Note.all.map(note => Note.blank.without(note)?.spelled(:color) else "none")
  == ["none", "pp", "PP", "?p", "none", "P?"]

// Puts genes into words for a screen reader, which may say PP, Pp and pp alike.
import ./genes { Allele, Gene }
import ./notes { Note }

fn copy_in_words(gene: Gene, allele: Allele) -> Text { "{allele.name} {gene.letter(allele)}" }

// Such as "strong P, weak p", or "strong T, unknown" when one copy is still open.
pub fn pair_in_words(gene: Gene, note: Note) -> Text {
  strong = List.filled(note.strong, copy_in_words(gene, :strong))
  weak = List.filled(note.weak, copy_in_words(gene, :weak))
  (strong + List.filled(note.open(), Text("unknown")) + weak).join(", ")
}

// No two notes of a gene sound the same, even to someone who can't hear capitals.
claim every gene: Gene, first: Note, second: Note {
  first == second
    or pair_in_words(gene, first).lower_ascii() != pair_in_words(gene, second).lower_ascii()
}

// The same prose, with each pair or copy in words. It works on the text as it's printed, since
// that's all that is saved of "Show me". In prose a "?" ends a question, and is never an open copy.
pub fn in_words(prose: Str) -> Text { prose.split(' ').list().map(word_in_words).join(" ") }

const letters = ascii_set_where(c => c is 'a'..='z' | 'A'..='Z')

// Whatever is on either side of the word's first letters stays, as in "(P," or "p's".
fn word_in_words(word: Str) -> Text {
  start = word.find_in(letters) else return word
  end = word.skip(start, letters)
  "{word[..start]}{letters_in_words(word[start..end]) else return word}{word[end..]}"
}

fn letters_in_words(spelling: Str) -> Text? {
  for gene in Gene.all {
    for allele in Allele.all {
      if spelling == gene.letter(allele) { return copy_in_words(gene, allele) }
    }

    for note in Note.all {
      if spelling == note.spelled(gene) { return pair_in_words(gene, note) }
    }
  }

  none
}

expect Note.all.map(note => pair_in_words(:height, note)) == [
  "unknown, unknown", "strong T, unknown", "unknown, weak t", "strong T, strong T",
  "strong T, weak t", "weak t, weak t",
]

expect in_words("What if B2 had a P?") == "What if B2 had a strong P?"
expect in_words("That can't be: (T, t's)") == "That can't be: (strong T, weak t's)"
expect in_words(" “PP or pp”") == " “strong P, strong P or weak p, weak p”"

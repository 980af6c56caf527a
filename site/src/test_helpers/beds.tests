// Beds for the tests to play in.

// The answer to the first cottage plot, which was worked out by hand from its flowers and tags.
pub const cottage_answer: List<(Text, Text)> = [
  ("A1", "PP"), ("A2", "PP tt"), ("A3", "Tt"), ("A4", "Pp Tt"), ("B1", "PP"), ("B2", "Pp Tt"),
  ("B3", "TT"), ("C1", "Pp Tt"), ("C2", "Pp TT"), ("D1", "Pp TT"),
]

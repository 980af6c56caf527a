import ./test_helpers/plain
import ./test_helpers/sketch { family, noted, spelled, top_row }

// The notes on a rule's sites after it's been used once, or "broken".
fn after(rule: Rule, text: Str) -> Text {
  var notes = noted(rule.sites(), text)
  if rule.is_broken(notes) { return "broken" }
  for found in rule.findings(notes) { notes.set(found.site, found.note) }
  spelled(rule.sites(), notes)
}

test "a cross reasons down to the offspring" {
  expect after(family(), "PP pp ??") == "PP pp Pp"
  expect after(family(), "?? pp P?") == "?? pp Pp"
  expect after(family(), "PP ?? ??") == "PP ?? P?"
}

test "a cross reasons up to the parents" {
  expect after(family(), "P? ?? pp") == "Pp ?p pp"
  expect after(family(), "PP P? Pp") == "PP Pp Pp"
  expect after(family(), "?? pp Pp") == "P? pp Pp"
}

test "what's only likely is never concluded" {
  for text in ["Pp Pp ??", "Pp Pp P?", "P? P? P?", "?? ?? Pp"] {
    expect after(family(), text) == text
  }
}

test "a cross is broken by a copy that no parent could give" {
  for text in ["PP ?? pp", "pp pp P?", "PP PP ?p"] { expect after(family(), text) == "broken" }
}

test "a count fills in what it can" {
  expect after(top_row(:color, 2), "pp P? ??") == "pp PP PP"
  expect after(top_row(:color, 5), "pp P? ??") == "pp Pp pp"
  expect after(top_row(:color, 3), "pp P? ??") == "pp P? P?"
  expect after(top_row(:color, 4), "pp P? ??") == "pp P? ?p"
  expect after(top_row(:color, 3), "?? ?? ??") == "?? ?? ??"
  expect after(top_row(:both, 4), "pp T? P? tt ?? TT") == "pp TT PP tt PP TT"
}

test "a count is broken by too many weak copies, or too little room for them" {
  expect after(top_row(:color, 1), "pp ?? ??") == "broken"
  expect after(top_row(:color, 4), "PP P? ??") == "broken"
}

// Each way to choose three things from the list, with repeats.
fn triples<T: Copy>(items: [T]) -> List<List<T>> {
  items.flat_map(a => items.flat_map(b => items.map(c => [a, b, c])))
}

test "a rule has something to add exactly when it rules out a pair that the notes allow" {
  rule = each([family()] + List.filled_by(7, weak => top_row(:color, weak)))
  obeying = triples(Pair.all).filter(pairs => match rule {
    :cross(_) => plain.can_inherit(pairs[0].weak, pairs[1].weak, pairs[2].weak)
    :tally(tally) => pairs.sum(pair => pair.weak) == tally.count.weak
  })

  for written in triples(Note.all) {
    notes = noted(rule.sites(), written.map(note => note.spelled(:color)).join(" "))
    left = obeying.filter(pairs => [0, 1, 2].all(i => written[i].allows(pairs[i])))
    expect rule.is_broken(notes) == left.is_empty()
    if left.is_empty() { continue }

    rules_one_out = [0, 1, 2].any(i => {
      Pair.all.any(pair => written[i].allows(pair) and not left.any(pairs => pairs[i] == pair))
    })

    expect rule.findings(notes).is_empty() == not rules_one_out
  }
}

test "a bed has a cross for each gene of each plant below the founders" {
  expect rules_of(Clues { rows: 4 }).size == 12
}

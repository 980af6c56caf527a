import ./clues { Clues }
import ./test_helpers/sketch { color_sites, count_of, family, noted, site_at, top_row }

fn problem_with(rule: Rule, text: Str) -> Text { problem(rule, noted(rule.sites(), text), 3) }

test "a broken cross names the parent that's in the way" {
  expect problem_with(family(), "PP Pp pp") == "B1 is pp, but its parent A1 is PP."
  expect problem_with(family(), "PP pp PP") == "B1 is PP, but its parent A2 is pp."
  expect problem_with(family(), "pp pp P?") == "B1 has a P, but its parents A1 and A2 are both pp."
  expect problem_with(family(), "PP PP Pp") == "B1 has a p, but its parents A1 and A2 are both PP."
}

test "a broken count says whether there are too many weak copies, or too few" {
  expect problem_with(top_row(:color, 1), "pp ?p ??")
    == "Row A holds 1 weak color copy, but its plants have 3."
  expect problem_with(top_row(:height, 4), "TT T? ??")
    == "Row A holds 4 weak height copies, but its plants have room for only 3."
}

fn argument_from(rule: Rule, text: Str) -> Text {
  known = noted(rule.sites(), text)
  argument(:direct(Step { rule, findings: rule.findings(known) }), known, 3).join(" ")
}

test "a step down names the parents that had no choice" {
  expect argument_from(family(), "Pp pp ??") == "A2 is pp and must hand down a p. So B1 has a p."
  expect argument_from(family(), "PP pp ??")
    == "A1 is PP and must hand down a P, while A2 is pp and must hand down a p. So B1 is Pp."
}

test "a step up says where a copy came from" {
  expect argument_from(family(), "P? ?? pp")
    == "B1 is pp, and took a p from each parent. So A1 is Pp and A2 has a p."
  expect argument_from(family(), "?? PP Pp")
    == "B1 has a p that can't have come from A2, which is PP. So A1 has a p."
  expect argument_from(family(), "pp ?p Pp")
    == "B1 has a P that can't have come from A1, which is pp. So A2 is Pp."
}

test "a step along a line says how many weak copies are left" {
  for (weak, text, rest) in [
    (2, "pp P? ??", "leaves none for its open copies. So A2 is PP and A3 is PP."),
    (5, "pp P? ??", "takes every one of its open copies. So A2 is Pp and A3 is pp."),
    (3, "pp PP ??", "takes one of its two open copies. So A3 is Pp."),
    (3, "pp P? ??", "leaves just one more, so no open pair can take two. So A3 has a P."),
    (
      5,
      "?? ?? ??",
      "takes all but one of its open copies. So A1 has a p, A2 has a p and A3 has a p.",
    ),
  ] {
    expect argument_from(top_row(:color, weak), text)
      == "Row A holds {weak} weak color copies, which {rest}"
  }
}

test "a supposition is followed to its contradiction" {
  all_rules = rules.rules_of(Clues { rows: 3, counts: [count_of(:across, 0, :color, 1)] })
  known = noted(color_sites(3), "P? P? P?  ?p")
  deduction = solver.next_deduction(all_rules, [site_at(0, 2)], known) else panic("it's stuck")
  expect nudge(:deduction(deduction), 3) == "No one clue is enough now. What if A3 were Pp?"
  expect argument(deduction, known, 3) == [
    "Suppose A3 is Pp.",
    "Row A holds 1 weak color copy, which leaves none for its open copies. Then A1 is PP and A2 is PP.",
    "B1 has a p, but its parents A1 and A2 are both PP.",
    "That can't be, so A3 is PP.",
  ]
}

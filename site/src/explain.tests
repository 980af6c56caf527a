import ./sketch { family, noted, top_row }

fn problem_with(rule: Rule, text: Str) -> Text { problem(rule, noted(rule.sites(), text), 3) }

test "a broken cross names the parent that's in the way" {
  expect problem_with(family(), "PP Pp pp") == "B1 is pp, but its parent A1 is PP."
  expect problem_with(family(), "PP pp PP") == "B1 is PP, but its parent A2 is pp."
  expect problem_with(family(), "pp pp P?") == "B1 has a P, but its parents A1 and A2 are both pp."
  expect problem_with(family(), "PP PP Pp") == "B1 has a p, but its parents A1 and A2 are both PP."
}

test "a broken count says whether there are too many weak copies, or too few" {
  expect problem_with(top_row(:color, 1), "pp ?p ??")
    == "Row A holds 1 weak color copy, but its plants have 3."
  expect problem_with(top_row(:height, 4), "TT T? ??")
    == "Row A holds 4 weak height copies, but its plants have room for only 3."
}

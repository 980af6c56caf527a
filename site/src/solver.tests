import ./clues { Clues, Count }
import ./rules { rules_of }
import ./test_helpers/sketch { color_sites, count_of, noted, site_at, spelled }

// The color pairs of a bed of three rows, in reading order, once the solver has done what it can.
fn solved(text: Str, counts: List<Count>, reasoning: Reasoning) -> Text {
  sites = color_sites(3)
  spelled(sites, solve(rules_of(Clues { rows: 3, counts }), sites, noted(sites, text), reasoning))
}

test "deductions run up and down the generations" {
  expect solved("PP P? pp  P? P?  pp", [], :direct) == "PP Pp pp Pp Pp pp"
}

test "a hidden carrier stays undecided until a count settles it" {
  expect solved("P? pp pp  P? pp  pp", [], :what_if) == "P? pp pp Pp pp pp"
  expect solved("P? pp pp  P? pp  pp", [count_of(:across, 0, :color, 5)], :direct)
    == "Pp pp pp Pp pp pp"
}

// The top row has one weak copy, and one of the two plants on the left must have handed it down.
test "supposing settles what no one rule can" {
  counts = [count_of(:across, 0, :color, 1)]
  expect solved("?? ?? ??  ?p", counts, :direct) == "P? P? P? ?p ?? ??"
  expect solved("?? ?? ??  ?p", counts, :what_if) == "P? P? PP Pp P? ??"
}

test "a supposition comes with the steps that refute it" {
  sites = color_sites(3)
  all_rules = rules_of(Clues { rows: 3, counts: [count_of(:across, 0, :color, 1)] })
  deduction = next_deduction(all_rules, [site_at(0, 2)], noted(sites, "P? P? P?  ?p"))
  some(:what_if(supposed, refutation, conclusion)) = deduction else panic("it wasn't a what-if")
  expect supposed.note == :one_of_each and conclusion.note == :both_strong
  expect refutation.steps.map(step => step.findings.map(finding => finding.site))
    == [[site_at(0, 0), site_at(0, 1)]]
  expect refutation.broken.sites() == [site_at(0, 0), site_at(0, 1), site_at(1, 0)]
}

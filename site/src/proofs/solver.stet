// The lemmas behind the claims in solver.stet.
part of solver

// An argument that leaves no gap has a true conclusion.
pub proof fn conclusion_is_true(
  deduction: Deduction,
  rules: [Rule],
  sites: [Site],
  notes: Notes,
  garden: Garden,
) {
  require deduction.follows(rules, sites, notes) and is_possible(garden, rules, notes)
  claim are_true(deduction.findings(), garden) and are_news(deduction.findings(), notes)

  if deduction is :what_if(supposed, refutation, _) {
    rules_out(refutation.steps, refutation.broken, rules, with_findings(notes, [supposed]), garden)
  }
}

proof fn rules_out(steps: [Step], broken: Rule, rules: [Rule], notes: Notes, garden: Garden) {
  require leads_to(steps, broken, rules, notes)
  claim not is_possible(garden, rules, notes)

  if steps.first() is some(step) {
    rules_out(steps[1..], broken, rules, with_findings(notes, step.findings), garden)
  }
}

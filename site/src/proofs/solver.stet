// The lemmas behind the claims in solver.stet.
part of solver

// An argument that leaves no gap has a true conclusion.
pub proof fn conclusion_is_true(
  deduction: Deduction,
  rules: [Rule],
  sites: [Site],
  notes: Notes,
  garden: Garden,
) {
  require deduction.follows(rules, sites, notes) and is_possible(garden, rules, notes)
  claim are_true(deduction.findings(), garden) and are_news(deduction.findings(), notes)

  if deduction is :what_if(supposed, refutation, _) {
    rules_out(refutation.steps, refutation.broken, rules, with_findings(notes, [supposed]), garden)
  }
}

proof fn rules_out(steps: [Step], broken: Rule, rules: [Rule], notes: Notes, garden: Garden) {
  require leads_to(steps, broken, rules, notes)
  claim not is_possible(garden, rules, notes)

  if steps.first() is some(step) {
    rules_out(steps[1..], broken, rules, with_findings(notes, step.findings), garden)
  }
}

// This is with_steps, in a form that a proof can look inside.
pub spec fn after_steps(notes: Notes, steps: [Step]) -> Notes {
  step = steps.first() else return notes
  after_steps(with_findings(notes, step.findings), steps[1..])
}

// The rest of this file shows that the solver never gets past notes on which the hints are stuck.
// So in a bed that it can finish, they can't be stuck anywhere short of the answer.

// No rule has anything to add, and no supposition leads to a broken rule soon enough.
pub spec fn is_stuck(rules: [Rule], sites: [Site], notes: Notes) -> Bool {
  are_quiet(rules, notes) and withstands_what_ifs(rules, sites, notes, longest_chain)
}

spec fn are_quiet(rules: [Rule], notes: Notes) -> Bool {
  every rule in rules { rule.is_quiet(notes) }
}

spec fn withstands_what_ifs(rules: [Rule], sites: [Site], notes: Notes, steps: Int) -> Bool {
  every site in sites { withstands_at(rules, site, notes, steps) }
}

spec fn withstands_at(rules: [Rule], site: Site, notes: Notes, steps: Int) -> Bool {
  every choice in alternatives(notes.at(site)) {
    withstands(rules, with_findings(notes, [Finding { site, note: choice.0 }]), steps)
  }
}

// However this many rules are used one after another, none ends up broken.
spec fn withstands(rules: [Rule], notes: Notes, steps: Int) -> Bool {
  opaque

  decreases max(steps, 0)

  breaks_none(rules, notes)
    and (steps <= 0 or every rule in rules {
      every next: Notes {
        if rule.gives(notes, next) { withstands(rules, next, steps - 1) }
      }
    })
}

proof fn less_withstands(rules: [Rule], less: Notes, more: Notes, steps: Int) {
  require includes_all(more, less) and withstands(rules, more, steps)
  claim withstands(rules, less, steps)

  prove every rule in rules {
    not rule.is_broken(less) and every next: Notes {
      if rule.gives(less, next) { rule.gives(more, next) }
    }
  } by {
    more_notes_teach_more(rule, less, more)
  }
}

// A quiet rule leads nowhere new, so only the others have to be tried.
proof fn quiet_rules_can_be_skipped(rules: [Rule], notes: Notes, steps: Int) {
  require breaks_none(rules, notes) and steps >= 0
  require steps == 0 or every rule in rules {
    rule.is_quiet(notes) or is_safe_to_use(rule, rules, notes, steps - 1)
  }

  decreases steps
  claim withstands(rules, notes, steps)

  unfold withstands(rules, notes, steps)
  if steps > 0 {
    quiet_rules_can_be_skipped(rules, notes, steps - 1)
    prove every rule in rules, next: Notes {
      if rule.is_quiet(notes) and rule.gives(notes, next) { withstands(rules, next, steps - 1) }
    } by {
      less_withstands(rules, next, notes, steps - 1)
    }
  }
}

spec fn is_safe_to_use(rule: Rule, rules: [Rule], notes: Notes, steps: Int) -> Bool {
  every next: Notes {
    if rule.gives(notes, next) { withstands(rules, next, steps) }
  }
}

proof fn safety_is_withstanding(
  rule: Rule,
  findings: [Finding],
  rules: [Rule],
  notes: Notes,
  steps: Int,
) {
  require rules.has(rule) and rule.is_used_up_by(findings, notes) and steps >= 0

  spec after = with_findings(notes, findings)
  claim if withstands(rules, after, steps) {
    is_safe_to_use(rule, rules, notes, steps)
  } else {
    not withstands(rules, notes, steps + 1)
  }

  prove every site: Site { after.at(site) == rule.learned(notes, site) }
  if withstands(rules, after, steps) {
    prove every next: Notes {
      if rule.gives(notes, next) { withstands(rules, next, steps) }
    } by {
      less_withstands(rules, next, after, steps)
    }
  }
}

spec fn are_quiet_apart_from(changed: [Site], rules: [Rule], notes: Notes) -> Bool {
  every rule in rules { rule.is_about(changed) or rule.is_quiet(notes) }
}

proof fn others_stay_quiet(
  rules: [Rule],
  notes: Notes,
  changed: [Site],
  findings: [Finding],
  now_changed: [Site],
) {
  require every site in changed { now_changed.has(site) }
  require every finding in findings { now_changed.has(finding.site) }
  claim if are_quiet_apart_from(changed, rules, notes) {
    are_quiet_apart_from(now_changed, rules, with_findings(notes, findings))
  }

  after = with_findings(notes, findings)
  prove every rule in rules {
    if not rule.is_about(now_changed) and (rule.is_about(changed) or rule.is_quiet(notes)) {
      rule.is_quiet(after)
    }
  } by {
    stays_quiet(rule, notes, after, now_changed)
  }
}

// Any notes on which the hints are stuck, and which say all that `before` does, say all that
// `after` does.
pub spec fn stays_within(rules: [Rule], sites: [Site], before: Notes, after: Notes) -> Bool {
  every stuck: Notes {
    if is_stuck(rules, sites, stuck) and includes_all(stuck, before) { includes_all(stuck, after) }
  }
}

// The same, of any notes to which no one rule can add.
spec fn stays_within_quiet(rules: [Rule], before: Notes, after: Notes) -> Bool {
  every quiet: Notes {
    if are_quiet(rules, quiet) and includes_all(quiet, before) { includes_all(quiet, after) }
  }
}

proof fn step_stays_within(rule: Rule, findings: [Finding], rules: [Rule], notes: Notes) {
  require rules.has(rule) and rule.is_used_up_by(findings, notes)

  spec after = with_findings(notes, findings)
  claim stays_within_quiet(rules, notes, after)

  prove every quiet: Notes {
    if are_quiet(rules, quiet) and includes_all(quiet, notes) { includes_all(quiet, after) }
  } by {
    more_notes_teach_more(rule, notes, quiet)
  }
}

// Stuck notes can't allow what was refuted, or the same supposition would be refuted there too.
proof fn what_if_stays_within(
  rules: [Rule],
  sites: [Site],
  notes: Notes,
  site: Site,
  if_so: Note,
  otherwise: Note,
  steps: Int,
) {
  spec supposing = with_findings(notes, [Finding { site, note: if_so }])
  spec after = with_findings(notes, [Finding { site, note: otherwise }])

  require sites.has(site) and alternatives(notes.at(site)).has((if_so, otherwise))
  require 0 <= steps <= longest_chain and not withstands(rules, supposing, steps)

  claim stays_within(rules, sites, notes, after)

  prove every stuck: Notes {
    if is_stuck(rules, sites, stuck) and includes_all(stuck, notes) { includes_all(stuck, after) }
  } by {
    if not stuck.at(site).includes(otherwise) {
      more = with_findings(stuck, [Finding { site, note: if_so }])
      if stuck.at(site) == if_so {
        quiet_rules_can_be_skipped(rules, stuck, steps)
        less_withstands(rules, supposing, stuck, steps)
      } else {
        // The pair is still open there, so the hints have made this very supposition.
        prove withstands(rules, more, longest_chain)
        less_withstands(rules, supposing, more, steps)
      }
    }
  }
}

// Solves a bed as a person would, one deduction at a time, and never by guessing.
import ./bed { Site }
import ./genes { Pair }
import ./notes { Garden, Note, Notes, agrees, includes_all }
import ./rules {
  Finding, Rule, are_news, are_true, obeys, obeys_all, more_notes_teach_more, stays_quiet,
}

part proofs/solver

// How many rules a person is asked to follow from a supposition, before one more is broken.
const longest_chain = 2

// How hard the solver may think. With `what_if`, it may suppose something and see where that leads.
pub type Reasoning = direct | what_if

// One use of one rule.
pub data Step { rule: Rule, findings: List<Finding> }

// Steps that end with a rule being broken.
pub data Refutation { steps: List<Step>, broken: Rule }

pub type Deduction =
  | direct(Step)
  | what_if(supposed: Finding, refutation: Refutation, conclusion: Finding)

pub fn Deduction.findings(self) -> List<Finding> {
  match self {
    :direct(step) => step.findings
    :what_if(_, _, conclusion) => [conclusion]
  }
}

// The step adds to the notes, and needs nothing for that but those notes and the one rule that it
// names. That rule isn't broken already, or anything at all would follow.
pub spec fn Step.follows(self, rules: [Rule], notes: Notes) -> Bool {
  rules.has(@rule)
    and not @rule.is_broken(notes)
    and are_news(@findings, notes)
    and (every finding in @findings { @rule.sites().has(finding.site) })
    and every garden: Garden {
      if obeys(garden, @rule) and agrees(notes, garden) { are_true(@findings, garden) }
    }
}

// Each step follows from those before it, and after the last there's no way to keep `broken`.
pub spec fn leads_to(steps: [Step], broken: Rule, rules: [Rule], notes: Notes) -> Bool {
  step = steps.first() else return rules.has(broken) and broken.is_broken(notes)
  step.follows(rules, notes)
    and leads_to(steps[1..], broken, rules, with_findings(notes, step.findings))
}

// All that the player is shown of a deduction holds, and leaves no gap.
pub spec fn Deduction.follows(self, rules: [Rule], sites: [Site], notes: Notes) -> Bool {
  match self {
    :direct(step) => step.follows(rules, notes)
    :what_if(supposed, refutation, conclusion) => sites.has(supposed.site)
      and are_the_only_choices(supposed, conclusion, notes)
      and refutation.steps.size <= 2
      and leads_to(refutation.steps, refutation.broken, rules, with_findings(notes, [supposed]))
  }
}

// Of the pairs that the notes allow at one site, each is allowed by exactly one of these.
pub spec fn are_the_only_choices(a: Finding, b: Finding, notes: Notes) -> Bool {
  a.site == b.site and are_news([a], notes) and are_news([b], notes) and every pair: Pair {
    if notes.at(a.site).allows(pair) { a.note.allows(pair) != b.note.allows(pair) }
  }
}

// The garden is still a candidate, given these rules and notes.
pub spec fn is_possible(garden: Garden, rules: [Rule], notes: Notes) -> Bool {
  obeys_all(garden, rules) and agrees(notes, garden)
}

pub spec fn breaks_none(rules: [Rule], notes: Notes) -> Bool {
  every rule in rules { not rule.is_broken(notes) }
}

// Each pair that the findings name has a finding's note, and every other pair is as it was.
pub spec fn are_written(findings: [Finding], before: Notes, after: Notes) -> Bool {
  every site: Site {
    if any finding in findings { finding.site == site } {
      findings.has(Finding { site, note: after.at(site) })
    } else {
      after.at(site) == before.at(site)
    }
  }
}

pub fn with_findings(take notes: Notes, findings: [Finding]) -> Notes {
  claim every garden: Garden {
    if agrees(notes, garden) and are_true(findings, garden) { agrees(result, garden) }
  }

  claim are_written(findings, notes, result)

  var after = notes
  for finding in findings { after.set(finding.site, finding.note) }
  after
}

pub fn with_steps(take notes: Notes, steps: [Step]) -> Notes {
  claim identical(result, after_steps(notes, steps))

  step = steps.first() else return notes
  with_steps(with_findings(notes, step.findings), steps[1..])
}

// Returns the notes with all that can be deduced from them.
pub fn solve(rules: [Rule], sites: [Site], start: Notes, reasoning: Reasoning) -> Notes {
  // No garden is ever ruled out for being unlikely.
  claim every garden: Garden {
    if is_possible(garden, rules, start) { agrees(result, garden) }
  }

  // It finds nothing that hints wouldn't, in whatever order a player works.
  claim stays_within(rules, sites, start, result)

  var notes = follow_rules(rules, start)
  while reasoning == :what_if {
    deduction = shortest_what_if(rules, sites, notes) else break
    notes = follow_rules(rules, with_findings(notes, deduction.findings()))
  }

  notes
}

// The easiest deduction that's left.
pub fn next_deduction(rules: [Rule], sites: [Site], notes: Notes) -> Deduction? {
  claim every garden: Garden {
    if result is some(deduction) and is_possible(garden, rules, notes) {
      are_true(deduction.findings(), garden)
    }
  }

  claim if breaks_none(rules, notes) {
    match result {
      some(deduction) => deduction.follows(rules, sites, notes)
      none => is_stuck(rules, sites, notes)
    }
  }

  claim if breaks_none(rules, notes) and result is some(:what_if(_, _, _)) {
    every rule in rules { rule.is_quiet(notes) }
  }

  for at, rule in rules {
    invariant if breaks_none(rules, notes) { are_quiet(rules[..at], notes) }

    findings = rule.findings(notes)
    if not findings.is_empty() { return :direct(Step { rule, findings }) }
  }

  shortest_what_if(rules, sites, notes)
}

// Uses the rules directly, again and again, until none has anything to add.
fn follow_rules(rules: [Rule], start: Notes) -> Notes {
  claim every garden: Garden {
    if is_possible(garden, rules, start) { agrees(result, garden) }
  }

  claim stays_within_quiet(rules, start, result)

  var notes = start
  loop {
    var has_learned = false
    for rule in rules {
      findings = rule.findings(notes)
      if findings.is_empty() { continue }
      proof step_stays_within(rule, findings, rules, notes)
      notes = with_findings(notes, findings)
      has_learned = true
    }

    if not has_learned { return notes }
  }
}

fn shortest_what_if(rules: [Rule], sites: [Site], notes: Notes) -> Deduction? {
  claim every garden: Garden {
    if result is some(deduction) and is_possible(garden, rules, notes) {
      are_true(deduction.findings(), garden)
    }
  }

  claim match result {
    some(deduction) => deduction.follows(rules, sites, notes)
      and stays_within(rules, sites, notes, with_findings(notes, deduction.findings()))
    none => if are_quiet(rules, notes) { is_stuck(rules, sites, notes) }
  }

  for steps in 1..=longest_chain {
    invariant if are_quiet(rules, notes) and steps > 1 {
      withstands_what_ifs(rules, sites, notes, steps - 1)
    }

    for at, site in sites {
      invariant if are_quiet(rules, notes) { withstands_what_ifs(rules, sites[..at], notes, steps) }

      choices = alternatives(notes.at(site))
      for tried, (if_so, otherwise) in choices {
        invariant if are_quiet(rules, notes) {
          every choice in choices[..tried] {
            withstands(rules, with_findings(notes, [Finding { site, note: choice.0 }]), steps)
          }
        }

        supposed = Finding { site, note: if_so }
        proof others_stay_quiet(rules, notes, [], [supposed], [site])
        if refute(rules, with_findings(notes, [supposed]), [site], steps) is some(refutation) {
          proof what_if_stays_within(rules, sites, notes, site, if_so, otherwise, steps)
          return :what_if(supposed, refutation, Finding { site, note: otherwise })
        }
      }
    }
  }

  none
}

// What can be supposed about a pair, each with what's left if that turns out to be impossible.
fn alternatives(note: Note) -> List<(Note, Note)> {
  match note {
    :blank => [(:both_strong, :one_weak), (:both_weak, :one_strong)]
    :one_strong => [(:both_strong, :one_of_each), (:one_of_each, :both_strong)]
    :one_weak => [(:both_weak, :one_of_each), (:one_of_each, :both_weak)]
    :both_strong | :one_of_each | :both_weak => []
  }
}

// Looks for a few steps that lead to a broken rule. Only a rule about a changed site can be new.
fn refute(rules: [Rule], notes: Notes, changed: [Site], steps_left: Size) -> Refutation? {
  claim if result is not none {
    every garden: Garden { not is_possible(garden, rules, notes) }
  }

  claim if result is some(found) {
    leads_to(found.steps, found.broken, rules, notes) and found.steps.size <= steps_left
  }

  // If there are such steps, it finds them.
  spec is_up_to_date = are_quiet_apart_from(changed, rules, notes)
  claim if result is none and is_up_to_date { withstands(rules, notes, steps_left) }
  claim if result is not none { not withstands(rules, notes, steps_left) }

  nearby = rules.filter(rule => rule.is_about(changed))
  for rule in nearby {
    if rule.is_broken(notes) { return Refutation { steps: [], broken: rule } }
  }

  if steps_left == 0 { return none }

  for at, rule in nearby {
    invariant if is_up_to_date {
      every tried in nearby[..at] {
        tried.is_quiet(notes) or is_safe_to_use(tried, rules, notes, steps_left - 1)
      }
    }

    findings = rule.findings(notes)
    if findings.is_empty() { continue }
    now_changed = changed + findings.map(finding => finding.site)
    proof others_stay_quiet(rules, notes, changed, findings, now_changed)
    proof safety_is_withstanding(rule, findings, rules, notes, steps_left - 1)
    if refute(rules, with_findings(notes, findings), now_changed, steps_left - 1) is some(rest) {
      return Refutation { ..rest, steps: [Step { rule, findings }] + rest.steps }
    }
  }

  proof if is_up_to_date { quiet_rules_can_be_skipped(rules, notes, steps_left) }
  none
}

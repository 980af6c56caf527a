// The lemmas behind the claims in forcing.stet.
part of forcing

// Trying each other pair against the rule is the same as asking whether any garden has it.
proof fn forces_exactly(rule: Rule, known: Notes, site: Site, note: Note) {
  require rule.sites().has(site)
  claim forces(rule, known, site, note) == is_forced(Finding { site, note }, rule, known)

  prove every pair in Pair.all {
    if is_forced(Finding { site, note }, rule, known)
        and known.at(site).allows(pair)
        and not note.allows(pair) {
      rule.is_broken(with_findings(known, [Finding { site, note: Note.of_pair(pair) }]))
    }
  } by {
    tried = with_findings(known, [Finding { site, note: Note.of_pair(pair) }])
    if not rule.is_broken(tried) {
      garden = rules.keeping(rule, tried)
      prove garden.at(site) == pair and agrees(known, garden)
    }
  }
}

// What's forced stays forced as more is known.
pub proof fn stays_forced(finding: Finding, rule: Rule, less: Notes, more: Notes) {
  require is_forced(finding, rule, less) and includes_all(more, less)
  claim is_forced(finding, rule, more)
}

// If nothing that adds to a note is forced, the note already has all that is.
proof fn nothing_new_is_forced(rules: [Rule], known: Notes, pencil: Notes) {
  require includes_all(pencil, known)
  require every rule in rules, site in rule.sites(), note in Note.all {
    not is_next(rule, known, pencil, site, note)
  }

  claim has_all_forced(known, rules, pencil)

  prove every rule in rules, finding: Finding {
    if pencil.at(finding.site).includes(finding.note) and is_forced(finding, rule, known) {
      known.at(finding.site).includes(finding.note)
    }
  } by {
    both = known.at(finding.site).merged(finding.note) else finding.note
    forces_exactly(rule, known, finding.site, both)
  }
}

// A broken rule stays broken as more is known.
pub proof fn stays_broken(rules: [Rule], less: Notes, more: Notes) {
  require includes_all(more, less)
  claim if breaks_none(rules, more) { breaks_none(rules, less) }

  if breaks_none(rules, more) {
    prove every rule in rules { not rule.is_broken(less) } by {
      more_notes_teach_more(rule, less, more)
    }
  }
}

// Each copy that a hint's steps find is forced, once they've all been penciled.
pub proof fn steps_are_forced(
  steps: [Step],
  broken: Rule,
  rules: [Rule],
  start: Notes,
  rows: Rows,
) {
  require leads_to(steps, broken, rules, start) and are_in_bed(rules, rows)

  spec last = after_steps(start, steps)
  claim includes_all(last, start) and not breaks_none(rules, last)
  claim every site: Site { site.spot.is_in(rows) or last.at(site) == start.at(site) }
  claim every notes: Notes, pencil: Notes {
    if includes_all(notes, start)
        and includes_all(pencil, last)
        and has_all_forced(notes, rules, pencil) {
      includes_all(notes, last)
    }
  }

  if steps.first() is some(step) {
    next = with_findings(start, step.findings)
    steps_are_forced(steps[1..], broken, rules, next, rows)
    prove every notes: Notes, pencil: Notes {
      if includes_all(notes, start)
          and includes_all(pencil, last)
          and has_all_forced(notes, rules, pencil) {
        includes_all(notes, next)
      }
    } by {
      prove every finding in step.findings { notes.at(finding.site).includes(finding.note) } by {
        stays_forced(finding, step.rule, start, notes)
        prove next.at(finding.site) == finding.note
      }
    }
  }
}

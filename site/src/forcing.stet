// Which of a trial's penciled copies are forced. This only judges what the player has written, and
// never adds a copy of its own.
import ./bed { Rows, Site }
import ./genes { Pair }
import ./notes { Garden, Note, Notes, agrees, includes_all }
import ./rules { Finding, Rule, are_in_bed, more_notes_teach_more, obeys }
import ./solver { Step, after_steps, breaks_none, is_possible, leads_to, with_findings }

part proofs/forcing

// Given these notes, this one rule leaves no other choice.
pub spec fn is_forced(finding: Finding, rule: Rule, notes: Notes) -> Bool {
  rule.sites().has(finding.site) and every garden: Garden {
    if obeys(garden, rule) and agrees(notes, garden) {
      finding.note.allows(garden.at(finding.site))
    }
  }
}

// The notes already have each penciled copy that they force.
pub spec fn has_all_forced(notes: Notes, rules: [Rule], pencil: Notes) -> Bool {
  every rule in rules, finding: Finding {
    if pencil.at(finding.site).includes(finding.note) and is_forced(finding, rule, notes) {
      notes.at(finding.site).includes(finding.note)
    }
  }
}

// The notes at the start, with each copy of the pencil that they force, and each that those force.
pub fn with_forced(rules: [Rule], start: Notes, pencil: Notes) -> Notes {
  proved require includes_all(pencil, start)

  claim includes_all(result, start) and includes_all(pencil, result)
  claim has_all_forced(result, rules, pencil)

  // It has no more than it must, so it doesn't depend on the order in which copies are tried.
  claim every other: Notes {
    if includes_all(other, start) and has_all_forced(other, rules, pencil) {
      includes_all(other, result)
    }
  }

  claim every garden: Garden {
    if is_possible(garden, rules, start) { agrees(result, garden) }
  }

  var known = start
  while next_forced(rules, known, pencil) is some(found) { known.set(found.site, found.note) }
  known
}

// It tries halves of pairs too, since one copy may be forced where the other is a guess.
fn next_forced(rules: [Rule], known: Notes, pencil: Notes) -> Finding? {
  proved require includes_all(pencil, known)

  claim match result {
    some(found) => found.note.includes(known.at(found.site))
      and pencil.at(found.site).includes(found.note)
      and any rule in rules { is_forced(found, rule, known) }
    none => has_all_forced(known, rules, pencil)
  }

  claim every other: Notes {
    if result is some(found)
        and includes_all(other, known)
        and has_all_forced(other, rules, pencil) {
      other.at(found.site).includes(found.note)
    }
  }

  for rule in rules {
    for site in rule.sites() {
      if Note.all.first_where(note => is_next(rule, known, pencil, site, note)) is some(note) {
        proof forces_exactly(rule, known, site, note)
        prove every other: Notes {
          if includes_all(other, known) { is_forced(Finding { site, note }, rule, other) }
        } by {
          stays_forced(Finding { site, note }, rule, known, other)
        }

        return Finding { site, note }
      }
    }
  }

  proof nothing_new_is_forced(rules, known, pencil)
  none
}

// Whether the note adds to what's known, is all in the pencil, and is forced by this rule.
fn is_next(rule: Rule, known: Notes, pencil: Notes, site: Site, note: Note) -> Bool {
  is_news = note.includes(known.at(site)) and note != known.at(site)
  is_news and pencil.at(site).includes(note) and forces(rule, known, site, note)
}

// Whether each other way to fill in the pair would break the rule. Rule.findings wouldn't do here.
// It says nothing of the parents until all that they hand down has been written.
fn forces(rule: Rule, known: Notes, site: Site, note: Note) -> Bool {
  Pair.all.all(pair => {
    note.allows(pair)
      or not known.at(site).allows(pair)
      or rule.is_broken(with_findings(known, [Finding { site, note: Note.of_pair(pair) }]))
  })
}

// The clues and the pedigree, taken apart into rules that are small enough to reason about one at a
// time. A rule can say that some notes break it, and what else must be true if they don't.
import ./bed { Chart, Rows, Site }
import ./clues { Clues, Count, fits, is_pedigree, shows, weak_copies }
import ./genes { Pair, can_bear }
import ./notes { Garden, Note, Notes, agrees, includes_all }

part proofs/rules

// One gene's way from two parents to their offspring.
pub type Cross { pub readonly left: Site, pub readonly right: Site, pub readonly offspring: Site }
  claim @offspring.parents() == (@left, @right)

// It's none for a founder.
pub fn Cross.leading_to(offspring: Site) -> Cross? {
  (left, right) = try offspring.parents()
  Cross { left, right, offspring }
}

// A count, with the sites that it adds up.
pub type Tally { pub readonly count: Count, pub readonly sites: List<Site> }
  claim @sites.all_distinct(site => site)
  claim every site in @sites { @count.covers(site) }

pub fn Tally.new(count: Count, rows: Rows) -> Tally {
  claim result.count == count and result.is_whole(rows)

  Tally { count, sites: count.sites(rows) }
}

// None of its line is left out.
pub spec fn Tally.is_whole(self, rows: Rows) -> Bool {
  every site: Site {
    @sites.has(site) == (site.spot.is_in(rows) and @count.covers(site))
  }
}

pub type Rule = cross(Cross) | tally(Tally)

// A note that says more about a site than was known.
pub data Finding { site: Site, note: Note }

pub spec fn obeys(garden: Garden, rule: Rule) -> Bool {
  match rule {
    :cross(cross) =>
      can_bear(garden.at(cross.left), garden.at(cross.right), garden.at(cross.offspring))
    :tally(tally) => weak_copies(tally.sites, garden) == tally.count.weak
  }
}

pub spec fn obeys_all(garden: Garden, rules: [Rule]) -> Bool {
  every rule in rules { obeys(garden, rule) }
}

pub spec fn are_in_bed(rules: [Rule], rows: Rows) -> Bool {
  every rule in rules {
    every site in rule.sites() { site.spot.is_in(rows) }
  }
}

pub spec fn are_true(findings: [Finding], garden: Garden) -> Bool {
  every finding in findings { finding.note.allows(garden.at(finding.site)) }
}

// There's at least one finding, and each keeps what was noted of its pair and adds to it.
pub spec fn are_news(findings: [Finding], notes: Notes) -> Bool {
  findings.size > 0
    and findings.all_distinct(finding => finding.site)
    and every finding in findings {
      finding.note.includes(notes.at(finding.site)) and finding.note != notes.at(finding.site)
    }
}

// Each pair below the founders has its cross.
pub spec fn has_every_cross(rules: [Rule], rows: Rows) -> Bool {
  every site: Site {
    if site.spot.is_in(rows) and Cross.leading_to(site) is some(cross) { rules.has(:cross(cross)) }
  }
}

// Each count has its tally, and there are no others.
pub spec fn has_every_tally(rules: [Rule], clues: Clues) -> Bool {
  (every count in clues.counts {
    any rule in rules { rule is :tally(tally) and tally.count == count }
  })
    and every rule in rules {
      if rule is :tally(tally) { clues.counts.has(tally.count) and tally.is_whole(clues.rows) }
    }
}

// The crosses come first, since they're the easiest for a person to see.
pub fn rules_of(clues: Clues) -> List<Rule> {
  claim every garden: Garden {
    fits(clues, garden) == (shows(clues.flowers, garden) and obeys_all(garden, result))
  }

  claim are_in_bed(result, clues.rows) and has_every_cross(result, clues.rows)
  claim has_every_tally(result, clues)

  crosses(clues.rows) + tallies(clues)
}

fn crosses(rows: Rows) -> List<Rule> {
  claim every garden: Garden { is_pedigree(rows, garden) == obeys_all(garden, result) }
  claim are_in_bed(result, rows) and has_every_cross(result, rows)
  claim every rule in result { rule is :cross(_) }

  var found = List<Rule>()
  sites = bed.sites(rows)
  for at, offspring in sites {
    invariant every site in sites[..at] {
      if Cross.leading_to(site) is some(cross) { found.has(:cross(cross)) }
    }

    if Cross.leading_to(offspring) is some(cross) { found.push(:cross(cross)) }
  }

  found
}

fn tallies(clues: Clues) -> List<Rule> {
  clues.counts.map(count => Rule.tally(Tally(count, clues.rows)))
}

pub fn Rule.sites(self) -> List<Site> {
  match self {
    :cross(cross) => [cross.left, cross.right, cross.offspring]
    :tally(tally) => tally.sites
  }
}

pub fn Rule.is_about(self, sites: [Site]) -> Bool {
  match self {
    :cross(cross) =>
      sites.any(site => site == cross.left or site == cross.right or site == cross.offspring)
    :tally(tally) => sites.any(site => tally.count.covers(site))
  }
}

pub fn Rule.is_broken(self, notes: Notes) -> Bool {
  // There are no false alarms.
  claim every garden: Garden {
    if result and agrees(notes, garden) { not obeys(garden, self) }
  }

  // Once the rule's sites are all settled, nothing is missed.
  spec is_settled = every site in @sites() { notes.at(site).is_settled() }
  claim every garden: Garden {
    if is_settled and agrees(notes, garden) and not result { obeys(garden, self) }
  }

  match self {
    :cross(cross) =>
      not could_bear(notes.at(cross.left), notes.at(cross.right), notes.at(cross.offspring))
    :tally(tally) => tally.spare_weak(notes) < 0 or tally.spare_strong(notes) < 0
  }
}

// What this rule adds to the notes.
pub fn Rule.findings(self, notes: Notes) -> List<Finding> {
  claim every garden: Garden {
    if obeys(garden, self) and agrees(notes, garden) { are_true(result, garden) }
  }

  claim result.is_empty() or are_news(result, notes)
  claim every finding in result { @sites().has(finding.site) }
  claim @is_used_up_by(result, notes)

  match self {
    :cross(cross) => cross.findings(notes)
    :tally(tally) => tally.findings(notes)
  }
}

// Whether the open copies could be filled in so that these parents have this offspring.
pub spec fn is_bearable(left: Note, right: Note, offspring: Note) -> Bool {
  any a in Pair.all, b in Pair.all, child in Pair.all {
    left.allows(a) and right.allows(b) and offspring.allows(child) and can_bear(a, b, child)
  }
}

fn could_bear(left: Note, right: Note, offspring: Note) -> Bool {
  claim result == is_bearable(left, right, offspring)

  handed_down(left, right).merged(offspring) is not none
}

// A parent whose copies are alike has only one kind to hand down.
pub table handed_down(left: Note, right: Note) -> Note {
  :both_strong | :both_strong => :both_strong
  :both_weak   | :both_weak   => :both_weak
  :both_strong | :both_weak   => :one_of_each
  :both_weak   | :both_strong => :one_of_each
  :both_strong | _            => :one_strong
  _            | :both_strong => :one_strong
  :both_weak   | _            => :one_weak
  _            | :both_weak   => :one_weak
  _            | _            => :blank
}

// The copy that a parent must have given, judging by its offspring and the other parent.
pub table traced_back(offspring: Note, other_parent: Note) -> Note {
  :both_strong                | _            => :one_strong
  :both_weak                  | _            => :one_weak
  :one_strong or :one_of_each | :both_weak   => :one_strong
  :one_weak or :one_of_each   | :both_strong => :one_weak
  _                           | _            => :blank
}

// This looks down first, and up only if that finds nothing, so that its findings share one reason.
fn Cross.findings(self, notes: Notes) -> List<Finding> {
  (left, right, offspring) = (notes.at(@left), notes.at(@right), notes.at(@offspring))
  if finding(notes, @offspring, handed_down(left, right)) is some(found) { return [found] }

  var findings = List<Finding>()
  if finding(notes, @left, traced_back(offspring, right)) is some(found) { findings.push(found) }
  if finding(notes, @right, traced_back(offspring, left)) is some(found) { findings.push(found) }
  findings
}

// Whether the line's open copies could be filled in so that they give its count.
pub spec fn Tally.can_be_met(self, notes: Notes) -> Bool {
  any garden: Garden {
    agrees_at(@sites, notes, garden) and weak_copies(@sites, garden) == @count.weak
  }
}

pub spec fn agrees_at(sites: [Site], notes: Notes, garden: Garden) -> Bool {
  every site in sites { notes.at(site).allows(garden.at(site)) }
}

pub fn Tally.written_weak(self, notes: Notes) -> Int { @sites.sum(site => notes.at(site).weak) }

// How many of the line's open copies have to be weak.
pub fn Tally.spare_weak(self, notes: Notes) -> Int { @count.weak - @written_weak(notes) }

// How many of the line's open copies have to be strong.
pub fn Tally.spare_strong(self, notes: Notes) -> Int {
  @sites.sum(site => 2 - notes.at(site).strong) - @count.weak
}

// If a pair has more open copies than there are weak ones to spare, the rest are strong. It's the
// same the other way round.
fn Tally.findings(self, notes: Notes) -> List<Finding> {
  claim every garden: Garden {
    if obeys(garden, :tally(self)) and agrees(notes, garden) { are_true(result, garden) }
  }

  claim result.is_empty() or are_news(result, notes)
  claim every finding in result { @sites.has(finding.site) }
  claim Rule.tally(self).is_used_up_by(result, notes)

  (spare_weak, spare_strong) = (@spare_weak(notes), @spare_strong(notes))
  var findings = List<Finding>()
  if spare_weak >= 2 and spare_strong >= 2 { return findings }

  for at, site in @sites {
    invariant every finding in findings { @sites[..at].has(finding.site) }

    note = notes.at(site)
    strong = note.strong + max(note.open() - spare_weak, 0)
    weak = note.weak + max(note.open() - spare_strong, 0)
    if Note.with_copies(strong, weak) is some(learned) and learned != note {
      findings.push(Finding { site, note: learned })
    }
  }

  findings
}

// It's none if `learned` is old news, or contradicts the notes.
fn finding(notes: Notes, site: Site, learned: Note) -> Finding? {
  note = try notes.at(site).merged(learned)
  if note == notes.at(site) { none } else { Finding { site, note } }
}

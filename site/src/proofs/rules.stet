// The lemmas behind the claims in rules.stet.
part of rules

// No site hides more weak copies than its line has to spare, nor more strong ones.
proof fn spares_cover_each_site(rule: Rule, notes: Notes, garden: Garden) {
  about obeys(garden, rule), agrees(notes, garden)

  require obeys(garden, rule) and agrees(notes, garden)

  claim if rule is :tally(tally) {
    are_within(tally.sites, notes, garden, tally.spare_weak(notes), tally.spare_strong(notes))
  }

  if rule is :tally(tally) { sums_cover_each_site(tally.sites, notes, garden) }
}

proof fn sums_cover_each_site(sites: [Site], notes: Notes, garden: Garden) {
  require agrees(notes, garden)

  spec hidden_weak = weak_copies(sites, garden) - sites.sum(site => notes.at(site).weak)
  spec hidden_strong = sites.sum(site => 2 - notes.at(site).strong) - weak_copies(sites, garden)
  claim are_within(sites, notes, garden, hidden_weak, hidden_strong)

  if sites.size > 0 { sums_cover_each_site(sites[..sites.size - 1], notes, garden) }
}

// At each site, the notes leave out no more than this many weak copies, and this many strong.
spec fn are_within(sites: [Site], notes: Notes, garden: Garden, weak: Int, strong: Int) -> Bool {
  weak >= 0 and strong >= 0 and every site in sites {
    garden.at(site).weak - notes.at(site).weak <= weak
      and garden.at(site).strong - notes.at(site).strong <= strong
  }
}

pub proof fn unbroken_is_obeyed(rule: Rule, notes: Notes, garden: Garden) {
  require every site in rule.sites() { notes.at(site).is_settled() }
  require agrees(notes, garden) and not rule.is_broken(notes)
  claim obeys(garden, rule)
}

pub proof fn unbroken_can_be_met(tally: Tally, notes: Notes) {
  claim tally.can_be_met(notes) == not Rule.tally(tally).is_broken(notes)

  if not Rule.tally(tally).is_broken(notes) {
    garden = shared_out(tally.sites, notes, tally.count.weak)
    prove agrees_at(tally.sites, notes, garden)
      and weak_copies(tally.sites, garden) == tally.count.weak
  } else {
    prove every garden: Garden {
      if agrees_at(tally.sites, notes, garden) {
        weak_copies(tally.sites, garden) != tally.count.weak
      }
    } by {
      sum_le(tally.sites, site => notes.at(site).weak, site => garden.at(site).weak)
      sum_le(tally.sites, site => garden.at(site).weak, site => 2 - notes.at(site).strong)
    }
  }
}

// A garden with this many weak copies at these sites. The last site takes as many as it can.
spec fn shared_out(sites: [Site], notes: Notes, weak: Int) -> Garden {
  require sites.all_distinct(site => site)
  require sites.sum(site => notes.at(site).weak)
    <= weak
    <= sites.sum(site => 2 - notes.at(site).strong)
  claim agrees_at(sites, notes, result) and weak_copies(sites, result) == weak

  last = sites.last() else return Chart.filled(Pair.carrier)
  rest = sites[..sites.size - 1]
  proof sum_le(rest, site => notes.at(site).weak, site => 2 - notes.at(site).strong)
  here = min(2 - notes.at(last).strong, weak - rest.sum(site => notes.at(site).weak))
  before = shared_out(rest, notes, weak - here)
  var garden = before
  garden.set(last, if here == 0 { :pure_strong } else if here == 1 { :carrier } else { :pure_weak })
  proof sum_same(rest, site => garden.at(site).weak, site => before.at(site).weak)
  garden
}

// Only a rule's own pairs can break it.
pub proof fn reads_its_own_sites(rule: Rule, a: Notes, b: Notes) {
  require every site in rule.sites() { a.at(site) == b.at(site) }
  claim rule.is_broken(a) == rule.is_broken(b)
}

// A rule that isn't broken can be kept, and this is a garden that keeps it.
pub spec fn keeping(rule: Rule, notes: Notes) -> Garden {
  require not rule.is_broken(notes)
  claim agrees(notes, result) and obeys(result, rule)

  match rule {
    :cross(cross) => {
      (left, right, offspring) =
        bearing(notes.at(cross.left), notes.at(cross.right), notes.at(cross.offspring))
      var garden = Chart.filled(offspring)
      garden.set(cross.left, left)
      garden.set(cross.right, right)
      made_to_agree(garden, notes)
    }
    :tally(tally) => {
      before = shared_out(tally.sites, notes, tally.count.weak)
      after = made_to_agree(before, notes)
      proof sum_same(tally.sites, site => before.at(site).weak, site => after.at(site).weak)
      after
    }
  }
}

// Two parents and an offspring of theirs that these notes allow.
fn bearing(left: Note, right: Note, offspring: Note) -> (Pair, Pair, Pair) {
  claim if is_bearable(left, right, offspring) {
    left.allows(result.0)
      and right.allows(result.1)
      and offspring.allows(result.2)
      and can_bear(result.0, result.1, result.2)
  }

  // A carrier can hand down either copy, so it's the best choice for a parent that's open.
  (a, b) = (left.pair else Pair.carrier, right.pair else Pair.carrier)
  child = Pair.all.first_where(pair => offspring.allows(pair) and can_bear(a, b, pair))
  (a, b, child else Pair.carrier)
}

// The garden, changed only where the notes don't allow its pair.
fn made_to_agree(garden: Garden, notes: Notes) -> Garden {
  claim every site: Site { result.at(site) == nearest(garden.at(site), notes.at(site)) }

  var after = copy garden
  for row in 0..bed.most_rows {
    for place in 0..bed.most_rows {
      invariant every site: Site {
        if site.spot.row < row or (site.spot.row == row and site.spot.place < place) {
          after.at(site) == nearest(garden.at(site), notes.at(site))
        }
      }

      spot = bed.Spot { row, place }
      (color, height) = (Site { spot, gene: :color }, Site { spot, gene: :height })
      after.set(color, nearest(garden.at(color), notes.at(color)))
      after.set(height, nearest(garden.at(height), notes.at(height)))
    }
  }

  after
}

fn nearest(pair: Pair, note: Note) -> Pair {
  if note.allows(pair) { pair } else { note.pair else Pair.carrier }
}

// The rest of this file shows that knowing more never makes a rule less useful.

// The note on a site after the rule has been used once.
pub spec fn Rule.learned(self, notes: Notes, site: Site) -> Note {
  claim result.includes(notes.at(site))

  match self {
    :cross(cross) => cross.learned(notes, site)
    :tally(tally) => tally.learned(notes, site)
  }
}

spec fn Cross.learned(self, notes: Notes, site: Site) -> Note {
  (left, right, offspring) = (notes.at(@left), notes.at(@right), notes.at(@offspring))
  down = offspring.merged(handed_down(left, right)) else offspring
  if site == @offspring { return down }
  if down == offspring and site == @left {
    return left.merged(traced_back(offspring, right)) else left
  }

  if down == offspring and site == @right {
    return right.merged(traced_back(offspring, left)) else right
  }

  notes.at(site)
}

spec fn Tally.learned(self, notes: Notes, site: Site) -> Note {
  note = notes.at(site)
  if not @sites.has(site) { return note }
  strong = note.strong + max(note.open() - @spare_weak(notes), 0)
  weak = note.weak + max(note.open() - @spare_strong(notes), 0)
  if strong + weak > 2 { note } else { Note.with_copies(strong, weak) else note }
}

// These findings are all that one use of the rule can tell.
pub spec fn Rule.is_used_up_by(self, findings: [Finding], notes: Notes) -> Bool {
  (every finding in findings { finding.note == @learned(notes, finding.site) })
    and every site: Site {
      @learned(notes, site) == notes.at(site) or any finding in findings { finding.site == site }
    }
}

// The rule is neither broken nor has anything to add.
pub spec fn Rule.is_quiet(self, notes: Notes) -> Bool {
  not @is_broken(notes) and every site: Site { @learned(notes, site) == notes.at(site) }
}

// One use of the rule tells all that `next` says.
pub spec fn Rule.gives(self, notes: Notes, next: Notes) -> Bool {
  every site: Site { @learned(notes, site).includes(next.at(site)) }
}

pub proof fn more_notes_teach_more(rule: Rule, less: Notes, more: Notes) {
  require includes_all(more, less) and not rule.is_broken(more)
  claim not rule.is_broken(less)
  claim every site: Site { rule.learned(more, site).includes(rule.learned(less, site)) }

  if rule is :tally(tally) { sums_grow(tally.sites, less, more) }
}

proof fn sums_grow(sites: [Site], less: Notes, more: Notes) {
  require includes_all(more, less)

  spec more_weak = sites.sum(site => more.at(site).weak) - sites.sum(site => less.at(site).weak)
  spec more_strong =
    sites.sum(site => 2 - less.at(site).strong) - sites.sum(site => 2 - more.at(site).strong)
  spec still_open =
    sites.sum(site => 2 - more.at(site).strong) - sites.sum(site => more.at(site).weak)
  claim more_weak >= 0 and more_strong >= 0 and still_open >= 0
  claim every site in sites {
    more.at(site).weak - less.at(site).weak <= more_weak
      and more.at(site).strong - less.at(site).strong <= more_strong
      and more.at(site).open() <= still_open
  }

  if sites.size > 0 { sums_grow(sites[..sites.size - 1], less, more) }
}

// A change to other sites can't wake a rule.
pub proof fn stays_quiet(rule: Rule, before: Notes, after: Notes, changed: [Site]) {
  require rule.is_quiet(before) and not rule.is_about(changed)
  require every site: Site { changed.has(site) or after.at(site) == before.at(site) }
  claim rule.is_quiet(after)

  if rule is :tally(tally) {
    sum_same(tally.sites, site => before.at(site).weak, site => after.at(site).weak)
    sum_same(tally.sites, site => 2 - before.at(site).strong, site => 2 - after.at(site).strong)
  }
}

// The lemmas behind the claims in rules.stet.
part of rules

// No site hides more weak copies than its line has to spare, nor more strong ones.
proof fn spares_cover_each_site(rule: Rule, notes: Notes, garden: Garden) {
  about obeys(garden, rule), agrees(notes, garden)

  require obeys(garden, rule) and agrees(notes, garden)

  claim if rule is :tally(tally) {
    are_within(tally.sites, notes, garden, tally.spare_weak(notes), tally.spare_strong(notes))
  }

  if rule is :tally(tally) { sums_cover_each_site(tally.sites, notes, garden) }
}

proof fn sums_cover_each_site(sites: [Site], notes: Notes, garden: Garden) {
  require agrees(notes, garden)

  spec hidden_weak = weak_copies(sites, garden) - sites.sum(site => notes.at(site).weak)
  spec hidden_strong = sites.sum(site => 2 - notes.at(site).strong) - weak_copies(sites, garden)
  claim are_within(sites, notes, garden, hidden_weak, hidden_strong)

  if sites.size > 0 { sums_cover_each_site(sites[..sites.size - 1], notes, garden) }
}

// At each site, the notes leave out no more than this many weak copies, and this many strong.
spec fn are_within(sites: [Site], notes: Notes, garden: Garden, weak: Int, strong: Int) -> Bool {
  weak >= 0 and strong >= 0 and every site in sites {
    garden.at(site).weak - notes.at(site).weak <= weak
      and garden.at(site).strong - notes.at(site).strong <= strong
  }
}

pub proof fn unbroken_is_obeyed(rule: Rule, notes: Notes, garden: Garden) {
  require every site in rule.sites() { notes.at(site).is_settled() }
  require agrees(notes, garden) and not rule.is_broken(notes)
  claim obeys(garden, rule)
}

pub proof fn unbroken_can_be_met(tally: Tally, notes: Notes) {
  claim tally.can_be_met(notes) == not Rule.tally(tally).is_broken(notes)

  if not Rule.tally(tally).is_broken(notes) {
    garden = shared_out(tally.sites, notes, tally.count.weak)
    prove agrees_at(tally.sites, notes, garden)
      and weak_copies(tally.sites, garden) == tally.count.weak
  } else {
    prove every garden: Garden {
      if agrees_at(tally.sites, notes, garden) {
        weak_copies(tally.sites, garden) != tally.count.weak
      }
    } by {
      sum_le(tally.sites, site => notes.at(site).weak, site => garden.at(site).weak)
      sum_le(tally.sites, site => garden.at(site).weak, site => 2 - notes.at(site).strong)
    }
  }
}

// A garden with this many weak copies at these sites. The last site takes as many as it can.
spec fn shared_out(sites: [Site], notes: Notes, weak: Int) -> Garden {
  require sites.all_distinct(site => site)
  require sites.sum(site => notes.at(site).weak)
    <= weak
    <= sites.sum(site => 2 - notes.at(site).strong)
  claim agrees_at(sites, notes, result) and weak_copies(sites, result) == weak

  last = sites.last() else return Chart.filled(Pair.carrier)
  rest = sites[..sites.size - 1]
  proof sum_le(rest, site => notes.at(site).weak, site => 2 - notes.at(site).strong)
  here = min(2 - notes.at(last).strong, weak - rest.sum(site => notes.at(site).weak))
  before = shared_out(rest, notes, weak - here)
  var garden = before
  garden.set(last, if here == 0 { :pure_strong } else if here == 1 { :carrier } else { :pure_weak })
  proof sum_same(rest, site => garden.at(site).weak, site => before.at(site).weak)
  garden
}

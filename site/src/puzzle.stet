// A set of clues that has exactly one answer. Only this file can make one.
import ./bed { Rows, Site }
import ./clues { Clues, fits }
import ./notes { Garden, Notes }
import ./rules { Rule, obeys_all, rules_of }
import ./solver { Reasoning }

pub type Puzzle {
  pub readonly clues: Clues,
  pub readonly rules: List<Rule>,
  pub readonly given: Notes,
  pub readonly answer: Garden,
}
  claim fits(@clues, @answer)
  claim every garden: Garden {
    if fits(@clues, garden) { are_alike(@clues.rows, garden, @answer) }
  }
  claim @rules == rules_of(@clues) and @given == @clues.given()

pub spec fn are_alike(rows: Rows, a: Garden, b: Garden) -> Bool {
  every site: Site {
    if site.spot.is_in(rows) { a.at(site) == b.at(site) }
  }
}

// It's none unless the clues are true of the answer, and this much reasoning settles every pair.
pub fn Puzzle.checked(clues: Clues, answer: Garden, reasoning: Reasoning) -> Puzzle? {
  claim if result is some(puzzle) { puzzle.clues == clues and puzzle.answer == answer }

  if not clues.are_true_of(answer) { return none }
  (rules, sites, given) = (rules_of(clues), bed.sites(clues.rows), clues.given())
  deduced = solver.solve(rules, sites, given, reasoning)
  if not sites.all(site => deduced.at(site).pair == answer.at(site)) { return none }
  Puzzle { clues, rules, given, answer }
}

// A set of clues that has exactly one answer. Only this file can make one.
import ./bed { Rows, Site }
import ./clues { Clues, are_noted, fits, is_blank_elsewhere }
import ./notes { Garden, Notes, agrees, includes_all }
import ./rules { Rule, are_in_bed, has_every_cross, has_every_tally, obeys, rules_of }
import ./solver { Reasoning, is_possible, is_stuck }

pub type Puzzle {
  pub readonly clues: Clues,
  pub readonly rules: List<Rule>,
  pub readonly given: Notes,
  answer: Garden,
}
  claim fits(@clues, @answer)
  claim every garden: Garden {
    if fits(@clues, garden) { are_alike(@clues.rows, garden, @answer) }
  }
  // The rules and the given notes say all that the clues do, and no more.
  claim every garden: Garden { fits(@clues, garden) == is_possible(garden, @rules, @given) }
  claim are_in_bed(@rules, @clues.rows) and has_every_cross(@rules, @clues.rows)
  claim has_every_tally(@rules, @clues)
  // The answer can't rest on a count that has no line to hang its tag on.
  claim every count in @clues.counts { count.line.is_in(@clues.rows) }
  // What's written in at the start is just what the flowers show, so it gives no pair away.
  claim are_noted(@clues.flowers, @given) and is_blank_elsewhere(@clues.flowers, @given)
  // Hints can't get stuck short of the answer, whatever has been noted.
  claim every notes: Notes {
    if includes_all(notes, @given) and is_stuck(@rules, bed.sites(@clues.rows), notes) {
      every site: Site {
        if site.spot.is_in(@clues.rows) { notes.at(site).is_settled() }
      }
    }
  }

// app.stet claims that the page reads this only for a hint.
pub fn Puzzle.peek(self) -> read Garden { @answer }

// The same for claims, which can't put it on the screen.
pub spec fn Puzzle.solution(self) -> Garden { @answer }

pub spec fn are_alike(rows: Rows, a: Garden, b: Garden) -> Bool {
  every site: Site {
    if site.spot.is_in(rows) { a.at(site) == b.at(site) }
  }
}

// It's none unless the clues are true of the answer and can be drawn, and this much reasoning
// settles every pair.
pub fn Puzzle.checked(clues: Clues, answer: Garden, reasoning: Reasoning) -> Puzzle? {
  claim if result is some(puzzle) { puzzle.clues == clues and puzzle.answer == answer }

  if not clues.are_true_of(answer) { return none }
  if not clues.counts.all(count => count.line.is_in(clues.rows)) { return none }
  (rules, sites, given) = (rules_of(clues), bed.sites(clues.rows), clues.given())
  deduced = solver.solve(rules, sites, given, reasoning)
  if not sites.all(site => deduced.at(site).pair == answer.at(site)) { return none }

  Puzzle { clues, rules, given, answer }
}

// Notes that fill the bed and break no rule describe a garden that fits, and only one does.
pub proof fn is_the_answer(puzzle: Puzzle, notes: Notes) {
  require every site: Site {
    if site.spot.is_in(puzzle.clues.rows) {
      notes.at(site).is_settled() and notes.at(site).includes(puzzle.given.at(site))
    } else {
      notes.at(site) == puzzle.given.at(site)
    }
  }

  require every rule in puzzle.rules { not rule.is_broken(notes) }
  claim agrees(notes, puzzle.answer)

  garden = overwritten(puzzle.answer, notes, bed.sites(puzzle.clues.rows))
  prove every rule in puzzle.rules { obeys(garden, rule) } by {
    rules.unbroken_is_obeyed(rule, notes, garden)
  }

  // From here, the puzzle's own claim says that this garden is the answer.
  prove fits(puzzle.clues, garden)
}

// The garden, with the pairs that the notes have settled at these sites in place of its own.
fn overwritten(take garden: Garden, notes: Notes, sites: [Site]) -> Garden {
  claim every site: Site {
    result.at(site)
      == if sites.has(site) and notes.at(site).pair is some(pair) { pair } else { garden.at(site) }
  }

  var after = garden
  for site in sites {
    if notes.at(site).pair is some(pair) { after.set(site, pair) }
  }

  after
}

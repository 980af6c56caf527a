// What to tell a player who's stuck.
import ./bed { Site }
import ./board { Board }
import ./notes { agrees }
import ./rules { Finding, are_true }
import ./solver { Deduction }

pub type Hint = mistake(Site) | deduction(Deduction)

// A pair that's called wrong is wrong. A deduction starts from notes that are right, and follows
// from them by the steps that it shows.
pub spec fn Hint.suits(self, board: Board) -> Bool {
  match self {
    :mistake(site) => not board.notes.at(site).allows(board.puzzle.solution().at(site))
    :deduction(deduction) => board.is_right() and deduction.follows(board.puzzle.rules, board.notes)
  }
}

// A mistake comes first, since nothing can safely be deduced from it.
pub fn hint_for(board: Board) -> Hint? {
  claim match result {
    some(:mistake(site)) => not board.notes.at(site).allows(board.puzzle.solution().at(site))
    some(:deduction(deduction)) => are_true(deduction.findings(), board.puzzle.solution())
    none => agrees(board.notes, board.puzzle.solution())
  }

  claim if result is some(hint) { hint.suits(board) }

  sites = bed.sites(board.rows())
  for site in sites {
    if not board.notes.at(site).allows(board.puzzle.peek().at(site)) { return :mistake(site) }
  }

  :deduction(try solver.next_deduction(board.puzzle.rules, sites, board.notes))
}

// The notes to write, to follow this hint.
pub fn Hint.remedy(self, board: Board) -> List<Finding> {
  match self {
    :mistake(site) => [Finding { site, note: board.puzzle.given.at(site) }]
    :deduction(deduction) => deduction.findings()
  }
}

// The pairs to look at.
pub fn Hint.sites(self) -> List<Site> {
  match self {
    :mistake(site) => [site]
    :deduction(:direct(step)) => step.rule.sites()
    :deduction(:what_if(supposed, _, _)) => [supposed.site]
  }
}

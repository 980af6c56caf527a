// What to tell a player who's stuck.
import ./bed { Site }
import ./board { Board }
import ./rules { Finding, are_true }
import ./solver { Deduction, are_written }
import ./trial { Trial }

pub type Hint = mistake(Site) | deduction(Deduction)

// A pair that's called wrong is wrong. A deduction starts from notes that are right, and follows
// from them by the steps that it shows.
pub spec fn Hint.suits(self, board: Board) -> Bool {
  match self {
    :mistake(site) => not board.notes.at(site).allows(board.puzzle.solution().at(site))
    :deduction(deduction) => board.is_right()
      and deduction.follows(board.puzzle.rules, bed.sites(board.rows()), board.notes)
  }
}

// A mistake comes first, since nothing can safely be deduced from it.
pub fn hint_for(board: Board) -> Hint? {
  claim (result is none) == board.is_solved()
  claim if result is some(hint) { hint.suits(board) }
  claim if result is some(:deduction(deduction)) {
    are_true(deduction.findings(), board.puzzle.solution())
  }

  // A "what if?" tells the player that no one clue is enough.
  claim if result is some(:deduction(:what_if(_, _, _))) {
    every rule in board.puzzle.rules { rule.is_quiet(board.notes) }
  }

  sites = bed.sites(board.rows())
  for site in sites {
    if not board.notes.at(site).allows(board.puzzle.peek().at(site)) { return :mistake(site) }
  }

  deduction = try solver.next_deduction(board.puzzle.rules, sites, board.notes)
  proof {
    solver.conclusion_is_true(
      deduction,
      board.puzzle.rules,
      sites,
      board.notes,
      board.puzzle.solution(),
    )
    first = deduction.findings()[0].site
    prove first.spot.is_in(board.rows()) and not board.notes.at(first).is_settled()
  }

  :deduction(deduction)
}

// The notes to write, to follow this hint.
pub fn Hint.remedy(self, board: Board) -> List<Finding> {
  spec after = board.after_writing(result)

  // "Rub it out" leaves that one pair with just what its flower shows, which is right.
  claim if self is :mistake(wrong) {
    after.notes.at(wrong).allows(board.puzzle.solution().at(wrong)) and every site: Site {
      after.notes.at(site)
        == if site == wrong { board.puzzle.given.at(site) } else { board.notes.at(site) }
    }
  }

  // "Write it in" writes all that the hint concluded, and nothing else.
  claim if self is :deduction(deduction) and @suits(board) {
    are_written(deduction.findings(), board.notes, after.notes) and after.is_right()
  }

  // Following a hint always changes something, and never costs the player a note that was right.
  claim if @suits(board) {
    any site: Site { after.notes.at(site) != board.notes.at(site) }
  }

  claim every site: Site {
    if @suits(board) and board.notes.at(site).allows(board.puzzle.solution().at(site)) {
      after.notes.at(site).includes(board.notes.at(site))
        and after.notes.at(site).allows(board.puzzle.solution().at(site))
    }
  }

  proof if self is :deduction(deduction) and @suits(board) {
    solver.conclusion_is_true(
      deduction,
      board.puzzle.rules,
      bed.sites(board.rows()),
      board.notes,
      board.puzzle.solution(),
    )
    prove every finding in deduction.findings() { board.can_write(finding.site, finding.note) }
    first = deduction.findings()[0]
    prove board.after_writing(deduction.findings()).notes.at(first.site)
      != board.notes.at(first.site)
  }

  match self {
    :mistake(site) => [Finding { site, note: board.puzzle.given.at(site) }]
    :deduction(deduction) => deduction.findings()
  }
}

// The trial that "Show me" opens, with a what-if's supposition and steps in pencil.
pub fn Hint.as_trial(self, board: Board) -> Trial? {
  claim if @suits(board) {
    (result is not none) == (self is :deduction(:what_if(_, _, _)))
  }

  claim if result is some(trial) { identical(trial.ink, board) }

  // It can be ruled out, and that writes just what "Write it in" would have.
  claim if @suits(board) and result is some(trial) {
    trial.ended(:rule_out) is some(after) and every site: Site {
      after.notes.at(site) == board.after_writing(@remedy(board)).notes.at(site)
    }
  }

  :deduction(:what_if(supposed, refutation, _)) = self else return none
  Trial.showing(board, supposed, refutation)
}

// The pairs to look at.
pub fn Hint.sites(self) -> List<Site> {
  match self {
    :mistake(site) => [site]
    :deduction(:direct(step)) => step.rule.sites()
    :deduction(:what_if(supposed, _, _)) => [supposed.site]
  }
}

// Compares trials with a plain model of what README.md says of them. The model counts the weak
// copies that a pair could have, and uses none of the game's code. Keep it that way.
import random
import ./bed
import ./board { Board }
import ./clues { Clues }
import ./hints { hint_for }
import ./levels { BedName, Level }
import ./setter
import ./test_helpers/plain
import ./test_helpers/sketch { family, noted, spelled }
import ./trial { Trial, can_suppose }

test "a parent's copy is forced even if what the other parent hands down isn't penciled" {
  sites = family().sites()
  forced = with_forced([family()], noted(sites, "PP ?? ?p"), noted(sites, "PP ?p ?p"))
  expect spelled(sites, forced) == "PP ?p ?p"
}

test "half of a pair may be forced, and a copy that isn't penciled never is" {
  sites = family().sites()
  forced = with_forced([family()], noted(sites, "?? ?? pp"), noted(sites, "pp ?? pp"))
  expect spelled(sites, forced) == "?p ?? pp"
}

// The fewest and the most weak copies that each pair could have, in reading order.
type Ranges = List<(Int, Int)>

// The pairs are given by their positions. With no total, they're two parents and their offspring.
data PlainRule { pairs: List<Int>, total: Int? }

fn ranges_of(notes: Notes, rows: bed.Rows) -> Ranges {
  bed.sites(rows).map(site => (notes.at(site).weak, 2 - notes.at(site).strong))
}

fn plain_rules(clues: Clues) -> List<PlainRule> {
  families = plain.unknowns_of(clues).filter(unknown => unknown.parents is not none)
  founders = clues.rows * 2
  var found = plain.sums_of(clues).map(sum => PlainRule { pairs: sum.terms, total: sum.total })
  for at, unknown in families {
    (left, right) = unknown.parents else continue
    found.push(PlainRule { pairs: [left, right, founders + at], total: none })
  }

  found
}

fn can_keep(rule: PlainRule, ranges: Ranges) -> Bool {
  if rule.total is some(total) {
    return rule.pairs.sum(at => ranges[at].0) <= total <= rule.pairs.sum(at => ranges[at].1)
  }

  ways = rule.pairs.map(at => [0, 1, 2].filter(weak => ranges[at].0 <= weak <= ranges[at].1))
  ways[0].any(a => ways[1].any(b => ways[2].any(weak => plain.can_inherit(a, b, weak))))
}

// Takes one penciled copy at a time, if some rule can't be kept without it.
fn plainly_forced(rules: [PlainRule], start: Ranges, pencil: Ranges) -> Ranges {
  for rule in reverse rules {
    for at in rule.pairs {
      (fewest, most) = start[at]
      var tried = copy start
      tried[at] = (fewest, fewest)
      if pencil[at].0 > fewest and not can_keep(rule, tried) {
        tried[at] = (fewest + 1, most)
        return plainly_forced(rules, tried, pencil)
      }

      tried[at] = (most, most)
      if pencil[at].1 < most and not can_keep(rule, tried) {
        tried[at] = (fewest, most - 1)
        return plainly_forced(rules, tried, pencil)
      }
    }
  }

  start
}

// Any supposition, with any pencil on about half of the pairs that can take some.
fn scribbled(ink: Board, edit rng: random.Rng) -> Trial {
  choices = bed.sites(ink.rows())
    .flat_map(site => Note.all.map(note => Finding { site, note }))
    .filter(finding => can_suppose(ink, finding))
  begun = Trial.begin(ink, choices[rng.below(choices.size)]) else panic("it can't begin")
  var entries = List<Finding>()
  for _ in 0..rng.below(choices.size) { entries.push(choices[rng.below(choices.size)]) }
  begun.after_penciling(entries)
}

// Checks one trial on right ink, and returns the name of its verdict.
fn check_verdict(trial: Trial) -> Text {
  (rows, rules) = (trial.ink.rows(), plain_rules(trial.ink.puzzle.clues))
  start = ranges_of(trial.ink.after_writing([trial.supposed]).notes, rows)
  pencil = ranges_of(trial.board.notes, rows)
  forced = plainly_forced(rules, start, pencil)
  is_refuted = not rules.all(rule => can_keep(rule, forced))
  expect (trial.verdict() == :refuted) == is_refuted
  expect (trial.verdict() == :unbroken) == rules.all(rule => can_keep(rule, pencil))

  site = trial.supposed.site
  has_no_opposite = trial.ink.notes.at(site) == :blank and trial.supposed.note == :one_of_each
  expect (trial.ended(:rule_out) is not none) == (is_refuted and not has_no_opposite)
  if trial.ended(:rule_out) is some(after) {
    expect after.notes.at(site).allows(after.puzzle.peek().at(site))
    expect bed.sites(rows).filter(other => after.notes.at(other) != trial.ink.notes.at(other))
      == [site]
  }

  match trial.verdict() {
    :unbroken => "unbroken"
    :refuted => "refuted"
    :unforced(named) => {
      at = bed.sites(rows).find(named) else panic("it's outside the bed")
      expect forced[at] != pencil[at]
      expect rules.any(rule => rule.pairs.has(at) and not can_keep(rule, pencil))
      "unforced"
    }
  }
}

test "a supposition is refuted just when a plain model says so, at each stage of a bed" {
  set_time_limit(120s)
  var ink = Board(setter.set(BedName { level: each(Level.all), number: each(1, 2) }))
  var rng = random.new(1), seen = Set<Text>()
  while hint_for(ink) is some(hint) {
    for _ in 0..20 { seen.add(check_verdict(scribbled(ink, edit rng))) }
    ink = ink.after_writing(hint.remedy(ink))
  }

  expect seen == Set.of(["unbroken", "unforced", "refuted"])
}

// When a trial can be ruled out, what its card says, and what that writes.
import test_tabs { BrowserTab, css, open_tab }
import ../bed
import ../board { Board }
import ../levels { BedName }
import ../notes { Note }
import ../setter
import ../test_helpers/beds { window_1 }
import ../test_helpers/shown { pairs_of, penciled, red_line, text_of }
import ../test_helpers/steps { fill, follow_hints, suppose }
import ../wording

with test_tabs

const a3_to_c1 = "The line from A3 to C1 holds 1 weak color copy."

fn heights(tab: BrowserTab) -> Text {
  ["A3", "B2", "B3"].map(name => Text(pairs_of(tab, name)[3..])).join(" ")
}

test "a supposition is ruled out once its forced pencil breaks a rule" {
  set_time_limit(120s)
  tab = open_tab("/?bed=cloister-203")
  follow_hints(tab, 25)
  expect heights(tab) == "?t T? T?" and text_of(tab, ".blooms") == "14 of 21 in bloom"

  suppose(tab, "A3", "tt")
  fill(tab, "B2", "Tt")
  expect red_line(tab) is none and tab.count(css(".problem")) == 0
  expect text_of(tab, ".verdict") == "No rule is broken so far."
  expect not tab.is_visible("Rule it out")

  fill(tab, "B3", "Tt")
  expect red_line(tab)?.starts_with("Row B") == true
  expect text_of(tab, ".problem").starts_with("Row B")
  expect text_of(tab, ".blooms") == "17 of 21 in bloom"

  tab.click("Rule it out")
  expect heights(tab) == "Tt T? T?" and text_of(tab, ".blooms") == "15 of 21 in bloom"
  expect tab.count(css(".penciled, .trial")) == 0

  tab.click("Undo")
  expect penciled(tab) == "tt Tt Tt" and tab.is_visible("Rule it out")
}

test "a guess that breaks a rule doesn't rule out a true supposition" {
  tab = open_tab(window_1)
  suppose(tab, "A3", "Pp")
  fill(tab, "C1", "Pp")
  expect red_line(tab) == a3_to_c1 and not tab.is_visible("Rule it out")
  expect text_of(tab, ".verdict") == "A rule is broken, but the pencil on C1's color isn't forced."

  tab.click("Drop it")
  expect pairs_of(tab, "A3") == "P? T?" and pairs_of(tab, "C1") == "P? T?" and red_line(tab) is none
}

test "later pencil can force earlier pencil, though half of it is a guess" {
  tab = open_tab(window_1)
  suppose(tab, "B2", "Pp")
  fill(tab, "A3", "Pp")
  expect red_line(tab) == a3_to_c1 and not tab.is_visible("Rule it out")
  expect text_of(tab, ".verdict") == "A rule is broken, but the pencil on A3's color isn't forced."

  fill(tab, "A2", "PP")
  expect text_of(tab, ".verdict") == "That breaks a rule, with no guessing."
  tab.click("Rule it out")
  expect ["B2", "A2", "A3"].map(name => pairs_of(tab, name)) == ["PP tt", "?? ??", "P? T?"]
}

test "ruling out a supposition on an open pair inks what's left" {
  (supposed, left) = each(("TT", "?? ?t"), ("T?", "?? tt"))
  tab = open_tab(window_1)
  suppose(tab, "A2", supposed)
  tab.click("Rule it out")
  expect pairs_of(tab, "A2") == left and tab.count(css(".penciled")) == 0
}

test "Tt on an open pair can't be ruled out, and the card says why" {
  tab = open_tab(window_1)
  suppose(tab, "A2", "Tt")
  expect not tab.is_visible("Rule it out")
  expect text_of(tab, ".verdict")
    == "That breaks a rule, with no guessing. No note says “TT or tt”, so Tt can't be ruled out."
}

test "the card says at once that Pp on an open pair can't be ruled out, and names unforced pencil" {
  tab = open_tab(window_1)
  suppose(tab, "A2", "Pp")
  why = "No note says “PP or pp”, so Pp can't be ruled out."
  expect text_of(tab, ".verdict") == "No rule is broken so far. {why}"
  fill(tab, "A3", "PP")
  expect text_of(tab, ".verdict")
    == "A rule is broken, but the pencil on A3's color isn't forced. {why}"
}

test "the largest bed can be filled in pencil, and with a wrong pair it isn't ruled out or solved" {
  set_time_limit(5m)
  board = Board(setter.set(BedName { level: :abbey, number: 1 }))
  open = bed.sites(7).filter(site => not board.notes.at(site).is_settled())
  tab = open_tab("/?bed=abbey-1")
  tab.click("What if?")
  for at, site in open {
    right = Note.of_pair(board.puzzle.peek().at(site))
    wrong: Note = if right == :both_strong { :one_of_each } else { :both_strong }
    note = if at == open.size - 1 { wrong } else { right }
    fill(tab, wording.plant_name(site.spot), note.spelled(site.gene))
  }

  expect tab.count(css(".bed .penciled")) == open.size and not tab.is_visible("Rule it out")
  expect text_of(tab, ".verdict").starts_with("A rule is broken, but the pencil on")
  tab.click("Keep it")
  expect tab.count(css(".solved, .penciled")) == 0 and tab.is_disabled("What if?")
}

// The "Fill the rest" buttons. filling.tests has the rule behind them.
import test_tabs { BrowserTab, css, open_tab, role }
import ../bed
import ../board { Board }
import ../levels { BedName }
import ../notes { Note }
import ../setter
import ../test_helpers/beds { window_1, window_answer }
import ../test_helpers/shown { pairs_of, plant, pods_in, red_line, selected, text_of }
import ../test_helpers/sketch
import ../test_helpers/steps { fill, fill_all, fill_rest, select, suppose }
import ../wording

with test_tabs

// The lines of the counts in the list that have a button.
fn offered(tab: BrowserTab) -> Text { text_of(tab, ".counts li:has(button) span") }

// Those whose tags are met.
fn met(tab: BrowserTab) -> Text { text_of(tab, ".counts li:has([data-standing=met]) span") }

test "only a count that settles its line has the button, and the keys outlast it" {
  tab = open_tab(window_1)
  select(tab, "A2")
  expect tab.count(css(".counts li")) == 3 and offered(tab) == "The line from A2 to B2"
  expect text_of(tab, ".counts button") == "Fill the rest"

  tab.click(role(:button, "Fill the rest: The line from A2 to B2 holds 4 weak height copies"))
  expect pairs_of(tab, "A2") == "?? tt" and met(tab) == "The line from A2 to B2"
  expect offered(tab) == "" and tab.is_focused(css(".counts"))
  expect selected(tab) == "A2"
  tab.press("2")
  expect pairs_of(tab, "A2") == "Pp tt"
}

test "Fill the rest is one step of Undo and Redo, and is saved" {
  tab = open_tab(window_1)
  fill(tab, "A3", "Pp")
  fill_rest(tab, "A3 to C1")
  expect pods_in(tab, ".bed") == "pp T? ?? ?? Pp T? P? T? PP tt PP T?"
  tab.click("Undo")
  expect pods_in(tab, ".bed") == "pp T? ?? ?? Pp T? P? T? P? tt P? T?"
  tab.click("Redo")
  tab.reload()
  expect pods_in(tab, ".bed") == "pp T? ?? ?? Pp T? P? T? PP tt PP T?"
}

test "Fill the rest goes by wrong notes too, and doesn't follow up what comes of them" {
  tab = open_tab(window_1)
  fill(tab, "C1", "Pp")
  fill_rest(tab, "A3 to C1")
  expect pods_in(tab, ".bed") == "pp T? ?? ?? PP T? P? T? PP tt Pp T?"

  select(tab, "A2")
  fill_rest(tab, "Row A holds 4 weak color")
  expect pairs_of(tab, "A2") == "pp ??" and met(tab) == "Row A"
  expect text_of(tab, ".planting[data-growth=wilted] .name") == "B1 | B2"
}

test "a red tag has no button, though its line has an open copy" {
  tab = open_tab(window_1)
  fill_all(tab, [("A3", "Pp"), ("C1", "Pp")])
  expect red_line(tab) == "The line from A3 to C1 holds 1 weak color copy."
  expect pairs_of(tab, "B2") == "P? tt" and not offered(tab).contains("A3 to C1")
  fill(tab, "C1", "Pp")
  expect offered(tab).contains("A3 to C1")
}

test "a tag that counts both genes fills both, and the hint closes" {
  tab = open_tab("/?bed=kitchen-1")
  others = ".planting:not({plant("A4")}):not({plant("B4")})"
  before = pods_in(tab, others)
  select(tab, "B4")
  tab.click("Hint")
  expect tab.count(css(".hint")) == 1
  fill_rest(tab, "A4 to B4")
  expect tab.count(css(".hint")) == 0 and pods_in(tab, others) == before
  expect pairs_of(tab, "A4") == "PP TT" and pairs_of(tab, "B4") == "PP TT"
}

test "the open copies all become weak if the count takes every one" {
  tab = open_tab("/?bed=abbey-3")
  select(tab, "B2")
  fill_rest(tab, "A3 to C1 holds 9 weak copies of the two genes together")
  expect ["A3", "B2", "C1"].map(name => pairs_of(tab, name)) == ["Pp Tt", "Pp tt", "pp tt"]
}

test "Fill the rest can solve the bed, and the keys still work then" {
  tab = open_tab(window_1)
  fill_all(tab, window_answer[..4])
  fill(tab, "C1", "Tt")
  expect text_of(tab, ".blooms") == "4 of 6 in bloom"
  fill_rest(tab, "A3 to C1")
  expect tab.is_visible("The whole bed is in bloom")
    and text_of(tab, ".current").ends_with("solved")
  tab.press("ctrl+z")
  expect text_of(tab, ".blooms") == "4 of 6 in bloom"
}

test "Fill the rest isn't offered during a trial, or while it waits for its supposition" {
  tab = open_tab(window_1)
  select(tab, "A2")
  tab.click("What if?")
  expect offered(tab) == ""
  tab.click("What if?")
  expect offered(tab) == "The line from A2 to B2"

  // The ink settles one of B2's lines, and the pencil another.
  suppose(tab, "A3", "Pp")
  select(tab, "B2")
  expect offered(tab) == ""
  tab.click("Keep it")
  expect offered(tab) == "The line from A2 to B2 | The line from A3 to C1"
}

test "in the largest bed, each line is filled in one press once its weak copies are found" {
  set_time_limit(5m)
  var board = Board(setter.set(BedName { level: :abbey, number: 3 })), presses = 0
  tab = open_tab("/?bed=abbey-3")
  for tally in board.tallies() {
    var is_open = false
    for site in tally.sites {
      right = Note.of_pair(board.puzzle.peek().at(site))
      if board.notes.at(site) == right { continue }
      if right.weak > 0 {
        fill(tab, wording.plant_name(site.spot), right.spelled(site.gene))
      } else {
        is_open = true
      }

      board.write(site, right)
    }

    if is_open {
      select(tab, wording.plant_name(tally.sites[0].spot))
      fill_rest(tab, wording.holds(tally.count, 7))
      presses += 1
    }

    expect pods_in(tab, ".bed") == sketch.spelled(bed.sites(7), board.notes)
  }

  expect presses > 5
}

test "Enter on Fill the rest fills one line, even if it's held, and the keys work after it" {
  set_time_limit(120s)
  tab = open_tab(window_1)
  fill(tab, "A3", "Pp")
  select(tab, "B2")
  expect tab.bounding_boxes(css(".counts button")).size == 2
  tab.focus(css(".counts li:first-child button"))
  tab.key_down("enter")
  tab.key_repeat("enter")
  tab.key_up("enter")
  expect pairs_of(tab, "A2") == "?? tt" and pairs_of(tab, "B2") == "P? tt"

  for key in ["tab", "enter", "left", "2"] { tab.press(key) }
  expect pairs_of(tab, "B2") == "PP tt" and pairs_of(tab, "B1") == "Pp T?"
}

// The address, and the ways from one bed to another.
import test_tabs { css, open_tab, role }
import ../test_helpers/beds { cottage_answer, window_1 }
import ../test_helpers/saves { put_save, save_with }
import ../test_helpers/shown { pairs_of, selected, text_of }
import ../test_helpers/steps { fill, fill_all, select }

with test_tabs

test "the address names the bed, and each bed keeps its own notes" {
  tab = open_tab("/")
  expect tab.address() == "/?bed=cottage-1" and tab.is_disabled("Previous bed")
  fill(tab, "A2", "PP tt")
  tab.click("Next bed")
  expect text_of(tab, ".current") == "Cottage plot 2"
  expect tab.is_disabled("Start over") and tab.is_disabled("Undo")

  tab.back()
  expect pairs_of(tab, "A2") == "PP tt"
  tab.reload()
  expect pairs_of(tab, "A2") == "PP tt"
}

test "a later visit opens the bed that was open last" {
  open_tab("/?bed=kitchen-12").close()
  tab = open_tab("/")
  expect text_of(tab, ".current") == "Kitchen garden 12" and tab.count(css(".planting")) == 15
}

test "a link that names no bed says so" {
  tab = open_tab("/?bed=moon-3")
  expect tab.is_visible("That link doesn't name a bed, so here is Cottage plot 1.")
  expect tab.address() == "/?bed=cottage-1"
}

test "a solved bed is counted once, and the chooser moves on from it" {
  tab = open_tab("/")
  fill_all(tab, cottage_answer)
  tab.click("Undo")
  tab.click("Redo")
  tab.click("Try a larger bed")
  expect text_of(tab, ".current") == "Kitchen garden 1"

  tab.click(css(".current"))
  expect tab.texts(css(".packet small")) == [
    "6 plants · 0 solved",
    "10 plants · 1 solved",
    "15 plants · 0 solved",
    "21 plants · 0 solved",
    "28 plants · 0 solved",
  ]
  tab.click(css(".packet[data-level=cottage]"))
  expect text_of(tab, ".current") == "Cottage plot 2" and tab.count(role(:dialog)) == 0
}

test "Sow another leads to the next bed that isn't solved" {
  tab = open_tab("/")
  tab.store(:local, "progress", `{"solved":[{"level":"cottage","number":2}]}`)
  fill_all(tab, cottage_answer)
  tab.click("Sow another")
  expect text_of(tab, ".current") == "Cottage plot 3"
}

test "leaving a large bed for a small one leaves its selection and its hint behind" {
  tab = open_tab("/?bed=abbey-1")
  select(tab, "G1")
  tab.click("Hint")
  tab.click(css(".current"))
  tab.click(css(".packet[data-level=window]"))
  expect tab.count(css(".hint")) == 0 and selected(tab) == "A1"
}

test "two tabs on one bed share their notes, and neither can undo the other's" {
  (first, second) = (open_tab("/"), open_tab("/"))
  fill(first, "A2", "PP")
  first.click("Hint")
  fill(second, "A2", "tt")
  expect pairs_of(first, "A2") == "PP tt" and pairs_of(second, "A2") == "PP tt"
  expect first.is_disabled("Undo") and first.count(css(".hint")) == 0
}

test "a tab stays on its bed when another tab moves on" {
  (first, second) = (open_tab("/"), open_tab("/"))
  second.click("Next bed")
  expect text_of(first, ".current") == "Cottage plot 1"
}

test "saved notes that are damaged, or go against a flower, are left out" {
  tab = open_tab("/")
  put_save(tab, "cottage-1", "not notes")
  expect pairs_of(tab, "A1") == "P? tt"

  put_save(tab, "cottage-1", save_with([("A1", "pp"), ("A2", "pp")]))
  expect pairs_of(tab, "A1") == "P? tt" and pairs_of(tab, "A2") == "pp ??"
}

test "play goes on when the browser can't save" {
  tab = open_tab("/")
  tab.set_storage_full(true)
  fill_all(tab, cottage_answer)
  expect text_of(tab, ".blooms") == "10 of 10 in bloom"
}

test "clicking and typing at random never breaks the page" {
  set_time_limit(5m)
  tab = open_tab(window_1)
  tab.run_random_steps(200)
}

// The address, and the ways from one bed to another.
import test_tabs { css, open_tab, role }
import ../test_helpers/beds { cottage_answer }
import ../test_helpers/shown { pairs_of, selected, text_of }
import ../test_helpers/steps { fill, fill_all, select, solve_by_hints }

with test_tabs

test "the address names the bed, and each bed keeps its own notes" {
  tab = open_tab("/")
  expect tab.address() == "/?bed=cottage-1" and tab.is_disabled("Previous bed")
  fill(tab, "A2", "PP tt")
  tab.click("Next bed")
  expect text_of(tab, ".current") == "Cottage plot 2"
  expect tab.is_disabled("Start over") and tab.is_disabled("Undo")

  tab.back()
  expect pairs_of(tab, "A2") == "PP tt"
  tab.reload()
  expect pairs_of(tab, "A2") == "PP tt"
}

test "a later visit opens the bed that was open last" {
  open_tab("/?bed=kitchen-12").close()
  tab = open_tab("/")
  expect text_of(tab, ".current") == "Kitchen garden 12" and tab.count(css(".planting")) == 15
}

test "a link that names no bed says so" {
  tab = open_tab("/?bed=moon-3")
  expect tab.is_visible("That link doesn't name a bed, so here is Cottage plot 1.")
  expect tab.address() == "/?bed=cottage-1"
}

test "a solved bed is counted once, and the chooser moves on from it" {
  tab = open_tab("/")
  fill_all(tab, cottage_answer)
  tab.click("Undo")
  tab.click("Redo")
  tab.click("Try a larger bed")
  expect text_of(tab, ".current") == "Kitchen garden 1"

  tab.click(css(".current"))
  expect tab.texts(css(".packet small")) == [
    "6 plants · 0 solved",
    "10 plants · 1 solved",
    "15 plants · 0 solved",
    "21 plants · 0 solved",
    "28 plants · 0 solved",
  ]
  tab.click(css(".packet[data-level=cottage]"))
  expect text_of(tab, ".current") == "Cottage plot 2" and tab.count(role(:dialog)) == 0
}

test "Sow another leads to the next bed that isn't solved" {
  tab = open_tab("/")
  tab.store(:local, "progress", `{"solved":[{"level":"cottage","number":2}]}`)
  fill_all(tab, cottage_answer)
  tab.click("Sow another")
  expect text_of(tab, ".current") == "Cottage plot 3"
}

test "a level's last bed has no next one, and leads only to a larger bed" {
  set_time_limit(120s)
  tab = open_tab("/?bed=window-9999")
  expect tab.is_disabled("Next bed")
  solve_by_hints(tab)
  expect not tab.is_visible("Sow another")
  tab.click("Try a larger bed")
  expect tab.address() == "/?bed=cottage-1"
}

test "a bed of the largest level leads only to another like it" {
  set_time_limit(5m)
  tab = open_tab("/?bed=abbey-1")
  solve_by_hints(tab)
  expect tab.is_visible("Sow another") and not tab.is_visible("Try a larger bed")
}

test "leaving a large bed for a small one leaves its selection and its hint behind" {
  tab = open_tab("/?bed=abbey-1")
  select(tab, "G1")
  tab.click("Hint")
  tab.click(css(".current"))
  tab.click(css(".packet[data-level=window]"))
  expect tab.count(css(".hint")) == 0 and selected(tab) == "A1"
}

// Undo, Redo and "Start over".
import test_tabs { open_tab }
import ../test_helpers/beds { cottage_answer }
import ../test_helpers/shown { pairs_of, text_of }
import ../test_helpers/steps { fill, fill_all }

with test_tabs

test "undo and redo step through the notes" {
  tab = open_tab("/")
  fill(tab, "A2", "PP tt")
  tab.click("Undo")
  expect pairs_of(tab, "A2") == "PP ??"
  tab.press("ctrl+z")
  expect pairs_of(tab, "A2") == "?? ??" and tab.is_disabled("Undo")
  tab.click("Redo")
  expect pairs_of(tab, "A2") == "PP ??"

  fill(tab, "A2", "Tt")
  expect tab.is_disabled("Redo")
}

test "starting over can be undone" {
  tab = open_tab("/")
  expect tab.is_disabled("Start over")
  fill(tab, "A2", "PP tt")
  tab.click("Start over")
  expect pairs_of(tab, "A2") == "?? ??"
  tab.click("Undo")
  expect pairs_of(tab, "A2") == "PP tt"
}

test "undo ends a hint that was about the later notes" {
  tab = open_tab("/")
  fill(tab, "A2", "Tt")
  tab.press("h")
  expect tab.is_visible("Rub it out")
  tab.click("Undo")
  expect not tab.is_visible("Rub it out")
}

test "starting a solved bed over opens it to notes again, and it stays counted as solved" {
  tab = open_tab("/")
  fill_all(tab, cottage_answer)
  tab.click("Start over")
  fill(tab, "A2", "Pp")
  tab.reload()
  expect pairs_of(tab, "A2") == "Pp ??" and text_of(tab, ".current").ends_with("solved")
}

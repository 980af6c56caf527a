// What the browser keeps of a bed, and what happens when that goes wrong.
import test_tabs { open_tab }
import ../test_helpers/beds { cottage_answer, window_1 }
import ../test_helpers/saves { put_save, save_of, save_with }
import ../test_helpers/shown { pairs_of, penciled, text_of, trial_heading }
import ../test_helpers/steps { fill, fill_all, suppose }

with test_tabs

// People's browsers hold saves like this one, so it's written out in full.
const save_with_trial = `{"written":[`
  + `{"site":{"spot":{"row":0,"place":1},"gene":"color"},"note":"one_strong"}],`
  + `"trial":{"supposed":{"site":{"spot":{"row":0,"place":2},"gene":"color"},"note":"one_of_each"},`
  + `"penciled":[{"site":{"spot":{"row":1,"place":1},"gene":"color"},"note":"both_strong"}],`
  + `"hint_words":[]}}`

test "ink and a trial are saved as exactly the text that they always were" {
  tab = open_tab(window_1)
  fill(tab, "A2", "P?")
  suppose(tab, "A3", "Pp")
  fill(tab, "B2", "PP")
  expect save_of(tab, "window-1") == save_with_trial
}

test "a fresh page opens a saved trial with its ink and its pencil apart" {
  tab = open_tab("/")
  put_save(tab, "window-1", save_with_trial)
  tab.visit(window_1)
  expect trial_heading(tab) == "What if A3 were Pp?" and penciled(tab) == "Pp PP"
  expect text_of(tab, ".planting:has(.penciled) .name") == "A3 | B2"
  tab.click("Drop it")
  expect ["A2", "A3", "B2"].map(name => pairs_of(tab, name)) == ["P? ??", "P? T?", "P? tt"]
}

test "saved notes that are damaged, or go against a flower, are left out" {
  tab = open_tab("/")
  put_save(tab, "cottage-1", "not notes")
  expect pairs_of(tab, "A1") == "P? tt"

  put_save(tab, "cottage-1", save_with([("A1", "pp"), ("A2", "pp")]))
  expect pairs_of(tab, "A1") == "P? tt" and pairs_of(tab, "A2") == "pp ??"
}

test "an old save opens as ink, and a saved trial that goes against the ink is left out" {
  tab = open_tab(window_1)
  ink: List<(Text, Text)> = [("A2", "P?")]
  put_save(tab, "window-1", each(save_with(ink), save_with(ink, supposed: ("A2", "pp"))))
  expect pairs_of(tab, "A2") == "P? ??" and trial_heading(tab) == ""
  suppose(tab, "A2", "PP")
  tab.click("Drop it")
  expect pairs_of(tab, "A2") == "P? ??"
}

test "play goes on when the browser can't save" {
  tab = open_tab("/")
  tab.set_storage_full(true)
  fill_all(tab, cottage_answer)
  expect text_of(tab, ".blooms") == "10 of 10 in bloom"
}

test "while the browser can't save, each change still builds on the one before" {
  tab = open_tab("/")
  fill(tab, "A2", "PP")
  tab.set_storage_full(true)
  fill(tab, "C1", "Pp Tt")
  tab.press("ctrl+z")
  expect pairs_of(tab, "A2") == "PP ??" and pairs_of(tab, "C1") == "Pp ??"

  tab.set_storage_full(false)
  tab.press("ctrl+shift+z")
  tab.reload()
  expect pairs_of(tab, "A2") == "PP ??" and pairs_of(tab, "C1") == "Pp Tt"
}

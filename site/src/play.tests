import test_tabs { css, open_tab }
import ./playing { cottage_answer, fill, fill_all, pairs_of, plant, text_of }

with test_tabs

test "a bed can be filled in from the keyboard" {
  tab = open_tab("/")
  for key in ["right", "1", "8", "down", "2", "7"] { tab.press(key) }
  expect pairs_of(tab, "A2") == "PP tt" and pairs_of(tab, "B2") == "Pp Tt"
  expect tab.is_focused(css(plant("B2")))

  tab.press("backspace")
  expect pairs_of(tab, "B2") == "P? T?"
}

test "a key that goes against a flower does nothing, and leaves nothing to undo" {
  tab = open_tab("/")
  tab.press("3")
  expect pairs_of(tab, "A1") == "P? tt" and tab.is_disabled("Undo")
}

test "a digit that's held down leaves its pair written" {
  tab = open_tab("/")
  tab.key_down("1")
  tab.key_repeat("1")
  tab.key_up("1")
  expect pairs_of(tab, "A1") == "PP tt"
}

test "undo and redo step through the notes" {
  tab = open_tab("/")
  fill(tab, "A2", "PP tt")
  tab.click("Undo")
  expect pairs_of(tab, "A2") == "PP ??"
  tab.press("ctrl+z")
  expect pairs_of(tab, "A2") == "?? ??" and tab.is_disabled("Undo")
  tab.click("Redo")
  expect pairs_of(tab, "A2") == "PP ??"

  fill(tab, "A2", "Tt")
  expect tab.is_disabled("Redo")
}

test "starting over can be undone" {
  tab = open_tab("/")
  expect tab.is_disabled("Start over")
  fill(tab, "A2", "PP tt")
  tab.click("Start over")
  expect pairs_of(tab, "A2") == "?? ??"
  tab.click("Undo")
  expect pairs_of(tab, "A2") == "PP tt"
}

test "undo ends a hint that was about the later notes" {
  tab = open_tab("/")
  fill(tab, "A2", "Tt")
  tab.press("h")
  expect tab.is_visible("Rub it out")
  tab.click("Undo")
  expect not tab.is_visible("Rub it out")
}

test "starting a solved bed over opens it to notes again, and it stays counted as solved" {
  tab = open_tab("/")
  fill_all(tab, cottage_answer)
  tab.click("Start over")
  fill(tab, "A2", "Pp")
  tab.reload()
  expect pairs_of(tab, "A2") == "Pp ??" and text_of(tab, ".current").ends_with("solved")
}

test "a stray key can't spoil a solved bed" {
  tab = open_tab("/")
  fill_all(tab, cottage_answer)
  for key in ["1", "backspace", "h"] { tab.press(key) }
  expect text_of(tab, ".blooms") == "10 of 10 in bloom" and tab.count(css(".hint")) == 0
}

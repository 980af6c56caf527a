// Two tabs that play in the same bed.
import test_tabs { BrowserTab, css, open_tab }
import ../test_helpers/beds { window_1 }
import ../test_helpers/saves { put_save, save_of, with_more_ink }
import ../test_helpers/shown { pairs_of, text_of }
import ../test_helpers/steps { fill, fill_rest, suppose }

with test_tabs

test "two tabs on one bed share their notes, and neither can undo the other's" {
  (first, second) = (open_tab("/"), open_tab("/"))
  fill(first, "A2", "PP")
  first.click("Hint")
  fill(second, "A2", "tt")
  expect pairs_of(first, "A2") == "PP tt" and pairs_of(second, "A2") == "PP tt"
  expect first.is_disabled("Undo") and first.count(css(".hint")) == 0
}

test "a tab stays on its bed when another tab moves on" {
  (first, second) = (open_tab("/"), open_tab("/"))
  second.click("Next bed")
  expect text_of(first, ".current") == "Cottage plot 1"
}

// Another tab notes that C1 is Pp, and the browser hasn't told this tab yet. The bed must already
// have a note.
fn write_unheard(tab: BrowserTab) {
  save = with_more_ink(save_of(tab, "cottage-1"), ("C1", "Pp"))
  put_save(tab, "cottage-1", save, is_heard: false)
}

test "a new note keeps one from another tab that this tab hadn't heard of" {
  tab = open_tab("/")
  fill(tab, "A2", "PP")
  write_unheard(tab)
  fill(tab, "A2", "tt")
  tab.reload()
  expect pairs_of(tab, "A2") == "PP tt" and pairs_of(tab, "C1") == "Pp ??"
}

test "choosing a note that another tab has just written, unseen, doesn't rub it out" {
  tab = open_tab("/")
  fill(tab, "A2", "PP")
  write_unheard(tab)
  fill(tab, "C1", "Pp")
  expect pairs_of(tab, "C1") == "Pp ??"
}

type Change = choose | rub_out | follow_hint | undo | redo | start_over

// It presses keys where it can, since a button may be disabled.
fn make(tab: BrowserTab, change: Change) {
  match change {
    :choose => tab.press("7")
    :rub_out => tab.press("backspace")
    :follow_hint => {
      tab.press("h")
      for _ in 0..2 { tab.press("enter") }
    }
    :undo => tab.press("ctrl+z")
    :redo => tab.press("ctrl+shift+z")
    :start_over => tab.click("Start over")
  }
}

test "no change loses another tab's note, and Undo brings it back after Start over" {
  tab = open_tab("/")
  fill(tab, "A2", "PP tt")
  make(tab, :undo)
  write_unheard(tab)

  change = each(Change.all)
  make(tab, change)
  if change == :start_over { make(tab, :undo) }
  tab.reload()
  expect pairs_of(tab, "C1") == "Pp ??"

  // The other tab's write ends this one's history and its hint, so they have nothing to do.
  expect pairs_of(tab, "A2") == match change {
    :choose => "PP Tt"
    :rub_out => "?? ??"
    :follow_hint | :undo | :redo | :start_over => "PP ??"
  }
}

test "undoing a change never loses another tab's note either" {
  tab = open_tab("/")
  fill(tab, "A2", "PP")
  write_unheard(tab)
  make(tab, each(Change.choose, Change.rub_out))
  for _ in 0..2 { make(tab, :undo) }
  tab.reload()
  expect pairs_of(tab, "A2") == "PP ??" and pairs_of(tab, "C1") == "Pp ??"
}

test "a supposition or pencil keeps the ink that another tab has just saved" {
  tab = open_tab("/")
  fill(tab, "A2", "PP")
  tab.click("What if?")
  if each(false, true) { fill(tab, "A3", "Tt") }
  write_unheard(tab)
  fill(tab, "A2", "tt")
  expect pairs_of(tab, "A2") == "PP tt"
  tab.click("Drop it")
  expect pairs_of(tab, "A2") == "PP ??" and pairs_of(tab, "C1") == "Pp ??"
}

test "what was meant for pencil never goes in ink, if another tab has just ended the trial" {
  tab = open_tab("/")
  fill(tab, "A2", "PP")
  dropped = save_of(tab, "cottage-1")
  suppose(tab, "A2", "?t")
  put_save(tab, "cottage-1", dropped, is_heard: false)
  make(tab, each(Change.choose, Change.rub_out))
  expect pairs_of(tab, "A2") == "PP ??" and not tab.is_visible("Drop it")
}

test "a supposition never goes in ink, if another tab has just broken a rule" {
  tab = open_tab("/")
  fill(tab, "A2", "TT")
  broken = save_of(tab, "cottage-1")
  make(tab, :undo)
  tab.click("What if?")
  put_save(tab, "cottage-1", broken, is_heard: false)
  tab.press("1")
  expect pairs_of(tab, "A2") == "?? TT" and tab.is_disabled("What if?")
}

test "an ending does nothing if another tab has just changed the trial" {
  tab = open_tab("/")
  suppose(tab, "A2", "PP tt")
  longer = save_of(tab, "cottage-1")
  make(tab, :undo)
  put_save(tab, "cottage-1", longer, is_heard: false)
  tab.click(each("Drop it", "Keep it"))
  expect pairs_of(tab, "A2") == "PP tt" and tab.is_visible("Drop it")
}

test "two tabs take turns in one trial, which ends the other's wait to begin its own" {
  (first, second) = (open_tab("/"), open_tab("/"))
  second.click("What if?")
  suppose(first, "A2", "PP")
  fill(second, "A2", "tt")
  expect pairs_of(first, "A2") == "PP tt" and first.is_disabled("Undo")
  first.click("Drop it")
  fill(second, "C1", "Pp")
  expect pairs_of(second, "A2") == "?? ??" and not second.is_visible("Drop it")
}

test "Fill the rest goes by what another tab has just saved, and leaves its trial alone" {
  // The other tab's notes, whether it began a trial with them, and what the press then leaves.
  (notes, is_trial, after) =
    each(("Pp", false, "Pp tt"), ("Tt", false, "?? Tt"), ("Pp", true, "Pp ??"))

  tab = open_tab(window_1)
  if is_trial { tab.click("What if?") }
  fill(tab, "A2", notes)
  theirs = save_of(tab, "window-1")
  make(tab, :undo)
  put_save(tab, "window-1", theirs, is_heard: false)
  fill_rest(tab, "A2 to B2")
  expect pairs_of(tab, "A2") == after and tab.is_visible("Drop it") == is_trial
  expect (save_of(tab, "window-1") == theirs) == (after != "Pp tt")
}

// Beginning a trial, penciling in it, and dropping or keeping it.
import random
import test_tabs { BrowserTab, css, open_tab, role }
import ../keys
import ../test_helpers/beds { window_1, window_answer }
import ../test_helpers/saves { save_of }
import ../test_helpers/shown {
  is_supposing, pairs_of, penciled, plant, pods_in, text_of, trial_heading,
}
import ../test_helpers/steps { choose, fill, fill_all, select, suppose }

with test_tabs

fn enabled_choices(tab: BrowserTab) -> Text { pods_in(tab, ".choice:not([disabled])") }

test "W makes the next note a supposition, and a second press cancels" {
  tab = open_tab(window_1)
  select(tab, "A2")
  for key in ["w", "w", "4"] { tab.press(key) }
  expect trial_heading(tab) == "" and pairs_of(tab, "A2") == "P? ??"

  for key in ["w", "0"] { tab.press(key) }
  expect trial_heading(tab) == "What if A2 had a t?" and tab.is_disabled("What if?")
  for key in ["w", "2"] { tab.press(key) }
  expect trial_heading(tab) == "What if A2 had a t?" and pairs_of(tab, "A2") == "Pp ?t"
  tab.click("Drop it")
  expect trial_heading(tab) == "" and pairs_of(tab, "A2") == "P? ??"
}

test "while What if? waits for a supposition, no key changes the ink or brings a hint" {
  tab = open_tab(window_1)
  fill(tab, "A2", "P?")
  tab.press("h")
  tab.click("What if?")
  expect enabled_choices(tab) == "PP Pp TT Tt tt T? ?t"
  for key in ["3", "4", "5", "backspace", "h"] { tab.press(key) }
  expect pairs_of(tab, "A2") == "P? ??"
    and trial_heading(tab) == ""
    and tab.count(css(".hint")) == 0
  expect is_supposing(tab)

  tab.click("Undo")
  expect pairs_of(tab, "A2") == "?? ??" and not is_supposing(tab)
}

test "Start over ends the wait for a supposition, so the next note is ink" {
  tab = open_tab(window_1)
  fill(tab, "A2", "P?")
  tab.click("What if?")
  expect is_supposing(tab)
  tab.click("Start over")
  expect not is_supposing(tab)
  fill(tab, "A2", "Pp")
  expect pairs_of(tab, "A2") == "Pp ??" and penciled(tab) == "" and tab.count(css(".trial")) == 0
}

test "pencil only adds, and Start over clears ink and trial in one step" {
  tab = open_tab(window_1)
  fill(tab, "A2", "P?")
  suppose(tab, "A3", "Pp")
  fill(tab, "A2", "Pp")
  expect enabled_choices(tab) == "PP Pp P? TT Tt tt T? ?t"
  for key in ["3", "5", "h"] { tab.press(key) }
  expect pairs_of(tab, "A2") == "Pp ??" and tab.count(css(".hint")) == 0 and tab.is_disabled("Hint")

  tab.press("backspace")
  select(tab, "A3")
  tab.press("backspace")
  expect pairs_of(tab, "A2") == "P? ??" and pairs_of(tab, "A3") == "Pp T?"
  expect penciled(tab) == "Pp"

  tab.click("Start over")
  expect trial_heading(tab) == ""
    and pairs_of(tab, "A2") == "?? ??"
    and pairs_of(tab, "A3") == "P? T?"
  tab.click("Undo")
  expect trial_heading(tab) == "What if A3 were Pp?" and pairs_of(tab, "A2") == "P? ??"
  expect penciled(tab) == "Pp"
}

test "a bed that's full of pencil isn't solved until that's kept, in every tab" {
  tab = open_tab(window_1)
  suppose(tab, "A1", "TT")
  fill_all(tab, window_answer[1..])

  tab.reload()
  both = [tab, open_tab(window_1)]
  for one in both {
    expect text_of(one, ".blooms") == "6 of 6 in bloom"
      and trial_heading(one) == "What if A1 were TT?"
    expect pods_in(one, ".bed") == "pp TT Pp tt Pp Tt Pp Tt PP tt PP Tt"
    expect one.count(css(".solved, .bees")) == 0 and text_of(one, ".current") == "Window box 1"
  }

  tab.click("Keep it")
  for one in both {
    expect one.is_visible("The whole bed is in bloom") and one.count(css(".bees")) == 1
    expect text_of(one, ".current").ends_with("solved")
    expect trial_heading(one) == "" and one.is_disabled("What if?")
  }
}

test "no trial is offered while the ink breaks a rule" {
  tab = open_tab(window_1)
  fill(tab, "A2", "TT")
  expect tab.attribute(css(plant("B2")), "data-growth") == "wilted" and tab.is_disabled("What if?")
  tab.press("w")
  expect not is_supposing(tab)
  tab.click("Undo")
  expect not tab.is_disabled("What if?")
}

fn bed_and_trial(tab: BrowserTab) -> Text { pods_in(tab, ".bed") + trial_heading(tab) }

test "the supposition, each change of pencil and each ending is one step of Undo and Redo" {
  tab = open_tab(window_1)
  var screens: List<Text> = [bed_and_trial(tab)]
  suppose(tab, "A2", "P?")
  screens.push(bed_and_trial(tab))
  for pair in ["Pp", "Pp", "tt"] {
    choose(tab, pair)
    screens.push(bed_and_trial(tab))
  }

  tab.click(each("Drop it", "Keep it"))
  screens.push(bed_and_trial(tab))

  for screen in reverse screens[..screens.size - 1] {
    tab.click("Undo")
    expect bed_and_trial(tab) == screen
  }

  expect tab.is_disabled("Undo")
  for screen in screens[1..] {
    tab.click("Redo")
    expect bed_and_trial(tab) == screen
  }
}

test "a trial stays with its own bed, and can be started over with no ink" {
  tab = open_tab(window_1)
  suppose(tab, "A2", "P?")
  tab.click("Next bed")
  expect trial_heading(tab) == "" and tab.is_disabled("Start over")
  tab.back()
  expect trial_heading(tab) == "What if A2 had a P?" and not tab.is_disabled("Start over")
}

test "each penciled copy is square, and no other, and a screen reader is told of it" {
  tab = open_tab(window_1)
  fill(tab, "A2", "?p")
  suppose(tab, "A3", "Pp")
  fill(tab, "A2", "Pp tt")
  expect tab.texts(css(".bed .pea:has(rect)")) == ["P", "t", "t", "p"]
  expect pods_in(tab, ".bed") == "pp T? Pp tt Pp T? P? T? P? tt P? T?"
  expect penciled(tab) == "Pp tt Pp" and tab.count(css(".bed .pencil circle")) == 0
  expect tab.attribute(css(plant("A3")), "aria-label")
    == "A3, seen tall and purple, color strong P, weak p (in pencil, over strong P, unknown in ink), "
      + "height strong T, unknown, growing"
  expect tab.count(role(:group, "Color, in pencil")) == 1
  expect tab.texts(css(".choice[aria-pressed=true] .pencil")) == ["P", "t", "t"]

  tab.click("Keep it")
  expect tab.count(css(".pea rect, .penciled")) == 0 and tab.count(role(:group, "Color")) == 1
  expect tab.attribute(css(plant("A3")), "aria-label")
    == "A3, seen tall and purple, color strong P, weak p, height strong T, unknown, growing"
}

test "whatever keys are pressed in a trial, Drop it leaves the bed and its save as they were" {
  set_time_limit(120s)
  tab = open_tab(window_1)
  fill(tab, "A2", "P? ?t")
  (screen, saved) = (tab.screen(), save_of(tab, "window-1"))
  commands = keys.commands().filter(command => command.id is not :undo | :redo)
  var rng = random.new(each(1, 2, 3))
  suppose(tab, "A2", "tt")
  for _ in 0..100 { tab.press(commands[rng.below(commands.size)].keys) }
  expect tab.count(css(".bed .penciled")) > 1

  tab.click("Drop it")
  select(tab, "A2")
  expect tab.screen() == screen and save_of(tab, "window-1") == saved
}

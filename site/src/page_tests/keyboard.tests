// What the keys do, wherever the focus is.
import test_tabs { BrowserTab, css, open_tab, role, wait }
import ../keys
import ../test_helpers/beds { cottage_answer, window_1 }
import ../test_helpers/geometry { scale }
import ../test_helpers/shown { is_supposing, pairs_of, plant, pods_in, selected, text_of }
import ../test_helpers/steps { fill, fill_all, select }

with test_tabs

test "a bed can be filled in from the keyboard" {
  tab = open_tab("/")
  for key in ["right", "1", "8", "down", "2", "7"] { tab.press(key) }
  expect pairs_of(tab, "A2") == "PP tt" and pairs_of(tab, "B2") == "Pp Tt"
  expect tab.is_focused(css(plant("B2")))

  tab.press("backspace")
  expect pairs_of(tab, "B2") == "P? T?"
}

test "a key that goes against a flower does nothing, and leaves nothing to undo" {
  tab = open_tab("/")
  tab.press("3")
  expect pairs_of(tab, "A1") == "P? tt" and tab.is_disabled("Undo")
}

test "a digit that's held down leaves its pair written" {
  tab = open_tab("/")
  tab.key_down("1")
  tab.key_repeat("1")
  tab.key_up("1")
  expect pairs_of(tab, "A1") == "PP tt"
}

// There are two steps to undo and two to redo, and room to move two plants right or down.
fn open_in_mid_game(browser: Str) -> BrowserTab {
  tab = open_tab("/", browser: browser)
  fill(tab, "A2", "Pp Tt PP TT")
  for _ in 0..2 { tab.click("Undo") }
  tab.focus(css(plant("A2")))
  tab
}

// Undo is pressed until it runs out, so that a step which doesn't show yet is counted too.
fn screens_back_to_start(tab: BrowserTab) -> List<Text> {
  var screens: List<Text> = [tab.screen()]
  while not tab.is_disabled("Undo") {
    tab.click("Undo")
    screens.push(pods_in(tab, ".bed"))
  }

  screens
}

test "a key that's held down acts once, except that moves, undo and redo go on" {
  set_time_limit(120s)
  command = each(keys.commands())
  (held, tapped) = (open_in_mid_game("held"), open_in_mid_game("tapped"))
  chord = command.keys.split('+').list().map(key => Text(if key == "mod" { "ctrl" } else { key }))
  for key in chord { held.key_down(key) }
  held.key_repeat(chord[chord.size - 1])
  for key in reverse chord { held.key_up(key) }

  taps = if command.id is :move(_) | :undo | :redo { 2 } else { 1 }
  for _ in 0..taps { tapped.press(chord.join("+")) }
  expect screens_back_to_start(held) == screens_back_to_start(tapped)
}

test "a stray key can't spoil a solved bed" {
  tab = open_tab("/")
  fill_all(tab, cottage_answer)
  for key in ["1", "backspace", "h"] { tab.press(key) }
  expect text_of(tab, ".blooms") == "10 of 10 in bloom" and tab.count(css(".hint")) == 0
}

test "the keys still work once the What if? button has been disabled under the focus" {
  set_time_limit(120s)
  tab = open_tab(window_1)
  select(tab, "A2")
  tab.click("What if?")
  for key in ["4", "8"] { tab.press(key) }
  expect pairs_of(tab, "A2") == "P? tt" and tab.bounding_boxes(css(".bed .penciled")).size == 2
}

test "wherever Tab stops, the arrows and digits do the same" {
  set_time_limit(5m)

  // A link that names no bed brings a toast, which is drawn apart from the rest.
  tab = open_tab("/?bed=moon-1")
  tab.click("Zoom in")
  wait(500ms)
  var has_seen_toast = false
  for stop in 0..30 {
    (key, next) = [("left", "B1"), ("right", "B3"), ("up", "A2"), ("down", "C1")][stop % 4]
    select(tab, "B2")
    tab.focus(css(".current"))
    for _ in 0..stop { tab.press("tab") }
    has_seen_toast = tab.is_focused("Dismiss")
    for digit in ["2", "7"] { tab.press(digit) }
    expect pairs_of(tab, "B2") == "Pp Tt"
    for digit in ["4", "9", "0"] { tab.press(digit) }
    expect pairs_of(tab, "B2") == "P? T?"
    tab.press(key)
    expect selected(tab) == next and scale(tab) == 2.0
    if has_seen_toast { break }
  }

  expect has_seen_toast
}

test "a key acts once after a click on plain text, or on a button that's then gone or disabled" {
  set_time_limit(120s)

  // The link names no bed, so there's a toast to dismiss.
  tab = open_tab("/?bed=moon-1")
  fill(tab, "A2", "TT")
  ways: List<List<Text>> = [
    [css("h1")],
    ["Undo"],
    ["Dismiss"],
    ["Hint", "Close"],
    ["How to play", "Back to the garden"],
  ]
  for target in each(ways) { tab.click(target) }
  for key in ["2", "right"] { tab.press(key) }
  expect pairs_of(tab, "A2").starts_with("Pp") and selected(tab) == "A3" and scale(tab) == 1.0
}

test "keys don't reach the bed while the help is open" {
  tab = open_tab("/")
  tab.click("How to play")
  tab.press("1")
  tab.press("escape")
  expect pairs_of(tab, "A1") == "P? tt"
  tab.press("1")
  expect pairs_of(tab, "A1") == "PP tt"
}

test "after a visit to other beds, a key acts once, and only on the bed that's open" {
  tab = open_tab(window_1)
  for link in ["Next bed", "Previous bed", "Next bed"] { tab.click(link) }
  for key in ["right", "2"] { tab.press(key) }
  expect tab.address() == "/?bed=window-2"
  expect selected(tab) == "A2" and pairs_of(tab, "A2") == "Pp T?"

  tab.click("Previous bed")
  expect selected(tab) == "A1" and pairs_of(tab, "A2") == "?? ??" and tab.is_disabled("Start over")
}

test "a digit or an arrow does nothing with Ctrl or Alt" {
  tab = open_tab(window_1)
  select(tab, "A2")
  for key in ["ctrl+2", "alt+2", "ctrl+0", "ctrl+right"] {
    tab.press(key)
    expect selected(tab) == "A2" and pairs_of(tab, "A2") == "?? ??" and tab.is_disabled("Undo")
  }
}

test "keys don't reach the bed while the chooser is open" {
  tab = open_tab(window_1)
  select(tab, "A2")
  tab.click(css(".current"))
  expect tab.is_visible(role(:dialog, "Choose a garden"))
  for key in ["2", "right", "h", "w", "escape"] { tab.press(key) }
  expect tab.count(role(:dialog)) == 0 and selected(tab) == "A2" and pairs_of(tab, "A2") == "?? ??"
  expect tab.count(css(".hint")) == 0 and not is_supposing(tab)
  tab.press("2")
  expect pairs_of(tab, "A2") == "Pp ??"
}

test "while a toast has the focus, a digit plays and the other keys don't" {
  // The link names no bed, so there's a toast.
  tab = open_tab("/?bed=moon-1")
  tab.focus("Dismiss")
  for key in ["1", "backspace", "ctrl+z", "h", "w"] { tab.press(key) }
  expect pairs_of(tab, "A1") == "PP tt" and tab.count(css(".hint")) == 0 and not is_supposing(tab)
}

test "Escape hides a tooltip first, and only then closes the hint" {
  set_time_limit(120s)
  tab = open_tab(window_1)
  tab.click("Hint")
  tab.hover("Next bed")
  wait(1s)
  expect tab.is_visible(role(:tooltip))
  tab.press("escape")
  expect not tab.is_visible(role(:tooltip)) and tab.count(css(".hint")) == 1
  tab.press("escape")
  expect tab.count(css(".hint")) == 0
}

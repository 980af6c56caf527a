// The keys in a bed that's zoomed in, or that a small window has scrolled away.
import random
import test_tabs { BrowserTab, css, open_tab, role, wait }
import ../keys
import ../test_helpers/geometry { is_within, window_of }
import ../test_helpers/shown { pairs_of, plant, selected }
import ../test_helpers/steps { choose, fill, select }

with test_tabs

fn open_zoomed_in(name: Str) -> BrowserTab {
  tab = open_tab("/?bed=abbey-1")
  tab.set_frame_rate(4)
  select(tab, name)
  tab.click("Zoom in")
  wait(1s)
  tab
}

fn scale(tab: BrowserTab) -> F64 {
  (tab.bounding_box(css(".bed")).width / tab.bounding_box(css(".lawn")).width * 100.0).round()
    / 100.0
}

fn is_in_frame(tab: BrowserTab, name: Str) -> Bool {
  is_within(tab.bounding_box(css("{plant(name)} .plot")), tab.bounding_box(css(".lawn")))
}

// It presses the grass at the lower left, and lets go this much further right and down.
fn drag_grass(tab: BrowserTab, across: F64, down: F64) {
  tab.point_at(css(".lawn"), 20.0, 700.0)
  tab.pointer_down()
  tab.point_at(css(".lawn"), 20.0 + across, 700.0 + down)
  tab.pointer_up()
  wait(1s)
}

test "the arrows and digits still play after a click on the grass, or a drag" {
  set_time_limit(120s)
  tab = open_zoomed_in("C4")
  drag_grass(tab, each(0.0, 80.0), 0.0)
  for key in ["left", "left", "2", "0"] { tab.press(key) }
  wait(1s)
  expect selected(tab) == "C2" and is_in_frame(tab, "C2") and pairs_of(tab, "C2") == "Pp ?t"
  expect pairs_of(tab, "C4") == "?? ??" and scale(tab) == 2.0
}

test "a digit brings the plant that it writes on into sight" {
  set_time_limit(120s)
  tab = open_zoomed_in("G1")
  expect not is_in_frame(tab, "G1")
  tab.press("2")
  wait(1s)
  expect pairs_of(tab, "G1") == "Pp ??" and is_in_frame(tab, "G1") and scale(tab) == 2.0
}

test "wherever Tab stops, the arrows and digits do the same" {
  set_time_limit(5m)

  // A link that names no bed brings a toast, which is drawn apart from the rest.
  tab = open_tab("/?bed=moon-1")
  tab.click("Zoom in")
  wait(500ms)
  var has_seen_toast = false
  for stop in 0..30 {
    (key, next) = [("left", "B1"), ("right", "B3"), ("up", "A2"), ("down", "C1")][stop % 4]
    select(tab, "B2")
    tab.focus(css(".current"))
    for _ in 0..stop { tab.press("tab") }
    has_seen_toast = tab.is_focused("Dismiss")
    for digit in ["2", "7"] { tab.press(digit) }
    expect pairs_of(tab, "B2") == "Pp Tt"
    for digit in ["4", "9", "0"] { tab.press(digit) }
    expect pairs_of(tab, "B2") == "P? T?"
    tab.press(key)
    expect selected(tab) == next and scale(tab) == 2.0
    if has_seen_toast { break }
  }

  expect has_seen_toast
}

test "each arrow and digit plays while the garden has the focus, where + and - still zoom" {
  set_time_limit(5m)
  (played, focused) = (open_zoomed_in("C4"), open_tab("/?bed=abbey-1", browser: "other"))
  select(focused, "C4")
  for key in ["+", "+", "-"] { focused.press_in(role(:group, "The garden"), key) }
  wait(1s)
  zoomed = scale(focused)
  expect zoomed > 1.0
  for command in keys.commands().filter(command => command.id is :move(_) | :choose(_, _)) {
    played.press(command.keys)
    focused.press_in(role(:group, "The garden"), command.keys)
    expect selected_with_pairs(focused) == selected_with_pairs(played)
  }

  wait(1s)
  expect scale(focused) == zoomed
}

test "a key acts once after a click on plain text, or on a button that's then gone or disabled" {
  set_time_limit(120s)

  // The link names no bed, so there's a toast to dismiss.
  tab = open_tab("/?bed=moon-1")
  fill(tab, "A2", "TT")
  ways: List<List<Text>> = [
    [css("h1")],
    ["Undo"],
    ["Dismiss"],
    ["Hint", "Close"],
    ["How to play", "Back to the garden"],
  ]
  for target in each(ways) { tab.click(target) }
  for key in ["2", "right"] { tab.press(key) }
  expect pairs_of(tab, "A2").starts_with("Pp") and selected(tab) == "A3" and scale(tab) == 1.0
}

fn selected_with_pairs(tab: BrowserTab) -> (Text, Text) {
  (selected(tab), pairs_of(tab, selected(tab)))
}

// Drags the bed a long way toward a corner of its frame. They're numbered in reading order.
fn drag_to_corner(tab: BrowserTab, corner: Int) {
  frame = tab.bounding_box(css(".lawn"))
  (x, y) = ([0.05, 0.7][corner % 2], [0.05, 0.7][corner / 2])
  for _ in 0..2 {
    tab.point_at(css(".lawn"), frame.width * (0.75 - x), frame.height * (0.75 - y))
    tab.pointer_down()
    tab.point_at(css(".lawn"), frame.width * x, frame.height * y)
    tab.pointer_up()
  }
}

test "wherever the view was, a key that moves the selection or changes its notes shows that plant" {
  set_time_limit(5m)
  (width, height) = each((1280, 800), (320, 200), (700, 200))
  zooms = each(0..=2)
  tab = open_tab("/?bed=abbey-1")
  tab.resize(width, height)
  tab.set_frame_rate(4)
  select(tab, "C4")
  for _ in 0..zooms { tab.click("Zoom in") }
  wait(1s)

  zoomed = scale(tab)
  var rng = random.new(u32(width + zooms))
  for key in ["2", "0", "ctrl+z", "ctrl+shift+z", "backspace", "w 3", "left", "down", "up"] {
    before = selected_with_pairs(tab)
    if zooms > 0 { drag_to_corner(tab, rng.below(4)) }
    tab.hover(if rng.below(2) == 0 { "How to play" } else { css(".reminder") })
    wait(1s)
    for part in key.words() { tab.press(part) }
    wait(1s)
    expect selected_with_pairs(tab) != before
      and is_in_frame(tab, selected(tab))
      and scale(tab) == zoomed
    expect is_within(
      tab.bounding_box(css("{plant(selected(tab))} .plot")),
      window_of(width, height),
    )
  }
}

test "Enter or Space on a button that changes the selected plant brings it into the frame" {
  set_time_limit(120s)
  key = each("enter", "space")
  tab = open_zoomed_in("G1")
  for button in [css(".gene:first-of-type .choice:nth-of-type(2)"), "Undo"] {
    before = selected_with_pairs(tab)
    drag_to_corner(tab, 3)
    wait(1s)
    expect not is_in_frame(tab, "G1")
    tab.press_in(button, key)
    wait(1s)
    expect selected_with_pairs(tab) != before and is_in_frame(tab, "G1") and scale(tab) == 2.0
  }
}

test "the view stays for a digit on a plant in sight, a key that writes nothing, and a click" {
  set_time_limit(120s)
  tab = open_zoomed_in("C4")
  soil = tab.bounding_box(css(".soil"))
  tab.press("2")
  wait(1s)
  expect pairs_of(tab, "C4") == "Pp ??" and tab.bounding_box(css(".soil")) == soil

  drag_to_corner(tab, 1)
  wait(1s)
  dragged = tab.bounding_box(css(".soil"))
  for key in ["w", "4", "w"] { tab.press(key) }
  wait(1s)
  tab.click("Undo")
  wait(1s)
  expect pairs_of(tab, "C4") == "?? ??" and not is_in_frame(tab, "C4")
  expect tab.bounding_box(css(".soil")) == dragged
}

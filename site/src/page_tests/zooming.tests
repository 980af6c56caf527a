// Zooming and sliding the bed, and how keys keep the selected plant in sight.
import random
import test_tabs { BrowserTab, css, open_tab, role, wait }
import ../keys
import ../levels { Level }
import ../test_helpers/geometry { bottom, holds_whole_bed, is_within, open_phone, scale, window_of }
import ../test_helpers/plain
import ../test_helpers/shown { pairs_of, plant, selected }
import ../test_helpers/steps { choose, select }

with test_tabs

fn open_zoomed_in(name: Str) -> BrowserTab {
  tab = open_tab("/?bed=abbey-1")
  tab.set_frame_rate(4)
  select(tab, name)
  tab.click("Zoom in")
  wait(1s)
  tab
}

fn is_in_frame(tab: BrowserTab, name: Str) -> Bool {
  is_within(tab.bounding_box(css("{plant(name)} .plot")), tab.bounding_box(css(".lawn")))
}

// It presses the grass at the lower left, and lets go this much further right and down.
fn drag_grass(tab: BrowserTab, across: F64, down: F64) {
  tab.point_at(css(".lawn"), 20.0, 700.0)
  tab.pointer_down()
  tab.point_at(css(".lawn"), 20.0 + across, 700.0 + down)
  tab.pointer_up()
  wait(1s)
}

test "the arrows and digits still play after a click on the grass, or a drag" {
  set_time_limit(120s)
  tab = open_zoomed_in("C4")
  drag_grass(tab, each(0.0, 80.0), 0.0)
  for key in ["left", "left", "2", "0"] { tab.press(key) }
  wait(1s)
  expect selected(tab) == "C2" and is_in_frame(tab, "C2") and pairs_of(tab, "C2") == "Pp ?t"
  expect pairs_of(tab, "C4") == "?? ??" and scale(tab) == 2.0
}

test "Shift with an arrow slides the garden that has the focus, and the arrow alone selects" {
  set_time_limit(120s)
  tab = open_zoomed_in("C4")
  tab.resize(1280, 800)
  drag_grass(tab, 0.0, 0.0)
  before = tab.bounding_box(css(".soil"))
  tab.press("shift+left")
  wait(1s)
  after = tab.bounding_box(css(".soil"))
  expect after.x > before.x + 1.0 and after.y == before.y
  expect scale(tab) == 2.0 and selected(tab) == "C4"
  tab.press("left")
  expect selected(tab) == "C3"
}

test "a digit brings the plant that it writes on into sight" {
  set_time_limit(120s)
  tab = open_zoomed_in("G1")
  expect not is_in_frame(tab, "G1")
  tab.press("2")
  wait(1s)
  expect pairs_of(tab, "G1") == "Pp ??" and is_in_frame(tab, "G1") and scale(tab) == 2.0
}

test "each arrow and digit plays while the garden has the focus, where + and - still zoom" {
  set_time_limit(5m)
  (played, focused) = (open_zoomed_in("C4"), open_tab("/?bed=abbey-1", browser: "other"))
  select(focused, "C4")
  for key in ["+", "+", "-"] { focused.press_in(role(:group, "The garden"), key) }
  wait(1s)
  zoomed = scale(focused)
  expect zoomed > 1.0
  for command in keys.commands().filter(command => command.id is :move(_) | :choose(_, _)) {
    played.press(command.keys)
    focused.press_in(role(:group, "The garden"), command.keys)
    expect selected_with_pairs(focused) == selected_with_pairs(played)
  }

  wait(1s)
  expect scale(focused) == zoomed
}

fn selected_with_pairs(tab: BrowserTab) -> (Text, Text) {
  (selected(tab), pairs_of(tab, selected(tab)))
}

// Drags the bed a long way toward a corner of its frame. They're numbered in reading order.
fn drag_to_corner(tab: BrowserTab, corner: Int) {
  frame = tab.bounding_box(css(".lawn"))
  (x, y) = ([0.05, 0.7][corner % 2], [0.05, 0.7][corner / 2])
  for _ in 0..2 {
    tab.point_at(css(".lawn"), frame.width * (0.75 - x), frame.height * (0.75 - y))
    tab.pointer_down()
    tab.point_at(css(".lawn"), frame.width * x, frame.height * y)
    tab.pointer_up()
  }
}

test "wherever the view was, a key that moves the selection or changes its notes shows that plant" {
  set_time_limit(5m)
  (width, height) = each((1280, 800), (320, 200), (700, 200))
  zooms = each(0..=2)
  tab = open_tab("/?bed=abbey-1")
  tab.resize(width, height)
  tab.set_frame_rate(4)
  select(tab, "C4")
  for _ in 0..zooms { tab.click("Zoom in") }
  wait(1s)

  zoomed = scale(tab)
  var rng = random.new(u32(width + zooms))
  for key in ["2", "0", "ctrl+z", "ctrl+shift+z", "backspace", "w 3", "left", "down", "up"] {
    before = selected_with_pairs(tab)
    if zooms > 0 { drag_to_corner(tab, rng.below(4)) }
    tab.hover(if rng.below(2) == 0 { "How to play" } else { css(".reminder") })
    wait(1s)
    for part in key.words() { tab.press(part) }
    wait(1s)
    expect selected_with_pairs(tab) != before
      and is_in_frame(tab, selected(tab))
      and scale(tab) == zoomed
    expect is_within(
      tab.bounding_box(css("{plant(selected(tab))} .plot")),
      window_of(width, height),
    )
  }
}

test "Enter or Space on a button that changes the selected plant brings it into the frame" {
  set_time_limit(120s)
  key = each("enter", "space")
  tab = open_zoomed_in("G1")
  for button in [css(".gene:first-of-type .choice:nth-of-type(2)"), "Undo"] {
    before = selected_with_pairs(tab)
    drag_to_corner(tab, 3)
    wait(1s)
    expect not is_in_frame(tab, "G1")
    tab.press_in(button, key)
    wait(1s)
    expect selected_with_pairs(tab) != before and is_in_frame(tab, "G1") and scale(tab) == 2.0
  }
}

test "the view stays for a digit on a plant in sight, a key that writes nothing, and a click" {
  set_time_limit(120s)
  tab = open_zoomed_in("C4")
  soil = tab.bounding_box(css(".soil"))
  tab.press("2")
  wait(1s)
  expect pairs_of(tab, "C4") == "Pp ??" and tab.bounding_box(css(".soil")) == soil

  drag_to_corner(tab, 1)
  wait(1s)
  dragged = tab.bounding_box(css(".soil"))
  for key in ["w", "4", "w"] { tab.press(key) }
  wait(1s)
  tab.click("Undo")
  wait(1s)
  expect pairs_of(tab, "C4") == "?? ??" and not is_in_frame(tab, "C4")
  expect tab.bounding_box(css(".soil")) == dragged
}

test "a bed that's zoomed in still takes taps and keys, and stays zoomed in" {
  set_time_limit(120s)
  tab = open_phone("/?bed=abbey-1")
  tab.click("Zoom in")
  wait(1s)
  width = tab.bounding_box(css(".soil")).width
  tab.tap(css(plant("C3")))
  tab.press("right")
  tab.press("0")
  wait(1s)
  expect selected(tab) == "C4" and pairs_of(tab, "C4") == "?? ?t"
  expect (tab.bounding_box(css(".soil")).width - width).abs() < 1.0
}

test "an arrow key leaves the bed where it is when it isn't zoomed in" {
  set_time_limit(120s)
  tab = open_tab("/?bed=abbey-1")
  before = tab.bounding_box(css(".soil"))
  tab.press("right")
  wait(1s)
  expect selected(tab) == "A2" and tab.bounding_box(css(".soil")) == before
}

test "the arrows keep the selected plant in sight when the bed is zoomed in" {
  set_time_limit(120s)
  tab = open_tab("/?bed=abbey-1")
  tab.click("Zoom in")
  for _ in 0..6 { tab.press("down") }
  wait(1s)
  (tip, lawn) = (tab.bounding_box(css(plant("G1"))), tab.bounding_box(css(".lawn")))
  expect selected(tab) == "G1" and lawn.y <= tip.y and bottom(tip) <= bottom(lawn) + 1.0
}

// The keys that visit every plant, by going along each row and back along the next.
fn tour(rows: Int) -> List<Text> {
  var keys = List<Text>()
  for row in 0..rows {
    if row > 0 { keys.push("down") }
    for _ in 1..rows - row {
      keys.push(if row % 2 == 0 { "right" } else { "left" })
    }
  }

  keys
}

test "in any window and at any zoom, the arrows show each plant, and hide no more than they must" {
  set_time_limit(5m)
  (width, height) = each((1280, 800), (2560, 900), (900, 1400), (390, 780))
  level = each(Level.window, Level.abbey)
  tab = open_tab("/?bed={level.name}-1")
  tab.resize(width, height)
  tab.set_frame_rate(4)
  zooms = each(0..=2)
  for _ in 0..zooms { tab.click("Zoom in") }

  frame = tab.bounding_box(css(".lawn"))
  var visited = Set<Text>()
  for key in ["left"] + tour(level.rows) {
    tab.press(key)
    wait(1s)
    name = selected(tab)
    visited.add(name)
    expect is_within(tab.bounding_box(css("{plant(name)} .plot")), frame)
    expect is_within(frame, tab.bounding_box(css(".bed")))
    if zooms == 0 { expect holds_whole_bed(tab) }
  }

  expect visited.size == plain.plants_of(level.rows).size
}

test "a double click on a plant only selects it" {
  set_time_limit(120s)
  tab = open_tab("/")
  width = tab.bounding_box(css(".soil")).width
  tab.double_click(css(plant("B2")))
  wait(1s)
  expect selected(tab) == "B2" and tab.bounding_box(css(".soil")).width == width
}

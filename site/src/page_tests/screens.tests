// These need a real layout, so they run in Chromium.
import test_tabs { BrowserTab, css, open_tab, wait }
import ../levels { Level }
import ../test_helpers/beds { window_1 }
import ../test_helpers/geometry { bottom, holds_whole_bed, is_within, open_phone }
import ../test_helpers/plain
import ../test_helpers/shown { pairs_of, plant, selected }
import ../test_helpers/steps { explain_what_if, fill, select, suppose }

with test_tabs

test "on a phone, the whole bed and its controls are in sight together" {
  set_time_limit(120s)
  tab = open_phone("/?bed=abbey-1")
  expect not tab.overflows_horizontally(css("html"))
  (lawn, tools) = (tab.bounding_box(css(".lawn")), tab.bounding_box(css(".tools")))
  expect bottom(tab.bounding_box(css(plant("G1")))) < bottom(lawn) and bottom(tools) <= 780.0
  expect tab.bounding_box(css(".bed")).width == 390.0

  tab.click("How to play")
  expect not tab.overflows_horizontally(css("dialog"))
}

fn are_in_sight(tab: BrowserTab, selector: Str) -> Bool {
  (boxes, panel) = (tab.bounding_boxes(css(selector)), tab.bounding_box(css("aside")))
  bottom(panel) <= 780.0 and not boxes.is_empty() and boxes.all(box => is_within(box, panel))
}

test "on a phone, the choices stay in sight with a trial's card and its endings" {
  set_time_limit(120s)
  tab = open_phone(window_1)
  suppose(tab, "B2", "Pp")
  for (name, pair) in [("A3", "Pp"), ("A2", "PP")] {
    fill(tab, name, pair)
    expect are_in_sight(tab, ".choice") and are_in_sight(tab, ".trial h3, .trial button")
  }

  expect tab.is_visible("Rule it out") and not tab.overflows_horizontally(css("aside"))
}

test "on a phone, Show me brings its words into sight with the choices" {
  set_time_limit(5m)
  tab = open_phone("/?bed=cloister-203")
  explain_what_if(tab)
  tab.click("Show me")
  wait(1s)
  expect are_in_sight(tab, ".words, #rule-out") and are_in_sight(tab, ".choice")
  tab.click("Rule it out")
  wait(1s)
  expect are_in_sight(tab, ".picker")
}

test "on a phone, Fill the rest is easy to tap, and the list fits and stays put" {
  set_time_limit(120s)
  (width, height) = each((390, 780), (360, 740), (320, 640), (780, 390))
  tab = open_phone(window_1)
  tab.resize(width, height)
  fill(tab, "A3", "Pp")
  select(tab, "B2")
  (buttons, rows) = (css(".counts button"), css(".counts li"))
  expect tab.bounding_boxes(buttons).map(box => min(box.width, box.height) >= 44.0) == [true, true]
  expect ["html", "aside", ".counts"].all(part => not tab.overflows_horizontally(css(part)))

  heights = tab.bounding_boxes(rows).map(box => box.height)
  tab.tap(css(".counts li:first-child button"))
  expect pairs_of(tab, "A2") == "?? tt"
  expect tab.bounding_boxes(rows).map(box => box.height) == heights
}

test "Enter on Fill the rest fills one line, even if it's held, and the keys work after it" {
  set_time_limit(120s)
  tab = open_tab(window_1)
  fill(tab, "A3", "Pp")
  select(tab, "B2")
  expect tab.bounding_boxes(css(".counts button")).size == 2
  tab.focus(css(".counts li:first-child button"))
  tab.key_down("enter")
  tab.key_repeat("enter")
  tab.key_up("enter")
  expect pairs_of(tab, "A2") == "?? tt" and pairs_of(tab, "B2") == "P? tt"

  for key in ["tab", "enter", "left", "2"] { tab.press(key) }
  expect pairs_of(tab, "B2") == "PP tt" and pairs_of(tab, "B1") == "Pp T?"
}

test "the keys still work once the What if? button has been disabled under the focus" {
  set_time_limit(120s)
  tab = open_tab(window_1)
  select(tab, "A2")
  tab.click("What if?")
  for key in ["4", "8"] { tab.press(key) }
  expect pairs_of(tab, "A2") == "P? tt" and tab.bounding_boxes(css(".bed .penciled")).size == 2
}

test "a bed that's zoomed in still takes taps and keys, and stays zoomed in" {
  set_time_limit(120s)
  tab = open_phone("/?bed=abbey-1")
  tab.click("Zoom in")
  wait(1s)
  width = tab.bounding_box(css(".soil")).width
  tab.tap(css(plant("C3")))
  tab.press("right")
  tab.press("0")
  wait(1s)
  expect selected(tab) == "C4" and pairs_of(tab, "C4") == "?? ?t"
  expect (tab.bounding_box(css(".soil")).width - width).abs() < 1.0
}

test "an arrow key leaves the bed where it is when it isn't zoomed in" {
  set_time_limit(120s)
  tab = open_tab("/?bed=abbey-1")
  before = tab.bounding_box(css(".soil"))
  tab.press("right")
  wait(1s)
  expect selected(tab) == "A2" and tab.bounding_box(css(".soil")) == before
}

test "the arrows keep the selected plant in sight when the bed is zoomed in" {
  set_time_limit(120s)
  tab = open_tab("/?bed=abbey-1")
  tab.click("Zoom in")
  for _ in 0..6 { tab.press("down") }
  wait(1s)
  (tip, lawn) = (tab.bounding_box(css(plant("G1"))), tab.bounding_box(css(".lawn")))
  expect selected(tab) == "G1" and lawn.y <= tip.y and bottom(tip) <= bottom(lawn) + 1.0
}

// The keys that visit every plant, by going along each row and back along the next.
fn tour(rows: Int) -> List<Text> {
  var keys = List<Text>()
  for row in 0..rows {
    if row > 0 { keys.push("down") }
    for _ in 1..rows - row {
      keys.push(if row % 2 == 0 { "right" } else { "left" })
    }
  }

  keys
}

test "in any window and at any zoom, the arrows show each plant, and hide no more than they must" {
  set_time_limit(5m)
  (width, height) = each((1280, 800), (2560, 900), (900, 1400), (390, 780))
  level = each(Level.window, Level.abbey)
  tab = open_tab("/?bed={level.name}-1")
  tab.resize(width, height)
  tab.set_frame_rate(4)
  zooms = each(0..=2)
  for _ in 0..zooms { tab.click("Zoom in") }

  frame = tab.bounding_box(css(".lawn"))
  var visited = Set<Text>()
  for key in ["left"] + tour(level.rows) {
    tab.press(key)
    wait(1s)
    name = selected(tab)
    visited.add(name)
    expect is_within(tab.bounding_box(css("{plant(name)} .plot")), frame)
    expect is_within(frame, tab.bounding_box(css(".bed")))
    if zooms == 0 { expect holds_whole_bed(tab) }
  }

  expect visited.size == plain.plants_of(level.rows).size
}

test "a double click on a plant only selects it" {
  set_time_limit(120s)
  tab = open_tab("/")
  width = tab.bounding_box(css(".soil")).width
  tab.double_click(css(plant("B2")))
  wait(1s)
  expect selected(tab) == "B2" and tab.bounding_box(css(".soil")).width == width
}

fn middle(tab: BrowserTab, selector: Str) -> (F64, F64) {
  box = tab.bounding_box(css(selector))
  (box.x + box.width / 2.0, box.y + box.height / 2.0)
}

test "a tag stands in line with the plants that it names" {
  set_time_limit(120s)
  tab = open_tab("/")
  for (words, near, far) in [
    ("Row C", "C2", "C1"), ("A2 to C2", "A2", "C2"), ("A1 to D1", "A1", "D1"),
  ] {
    (x, y) = middle(tab, ".line[aria-label*='{words}'] .tag")
    (near_x, near_y) = middle(tab, "{plant(near)} .plot")
    (far_x, far_y) = middle(tab, "{plant(far)} .plot")
    turn = (near_y - y).atan2(near_x - x) - (far_y - y).atan2(far_x - x)
    expect turn.sin().abs() < 0.02
  }
}

test "a hint's ring goes round the pair that it's about" {
  set_time_limit(120s)
  tab = open_tab("/")
  fill(tab, "C2", "Pp tt")
  tab.click("Hint")
  (x, y) = middle(tab, ".hinted")
  (pod_x, pod_y) = middle(tab, "{plant("C2")} .pod:has([data-gene=height])")
  expect (x - pod_x).abs() < 2.0 and (y - pod_y).abs() < 2.0
}

test "a tall plant stands well above a short one, and that above a seedling" {
  set_time_limit(120s)
  tab = open_tab("/")
  wait(1s)
  heights = ["A4", "A1", "A2"].map(name => tab.bounding_box(css("{plant(name)} .stem")).height)
  expect heights[0] > heights[1] * 2.0 and heights[1] > heights[2]
}

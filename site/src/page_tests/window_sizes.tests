// The layout on a phone, and in windows of every shape from 320 by 200 up.
import test_tabs { BrowserTab, css, open_tab, wait }
import ../test_helpers/beds { window_1, window_answer }
import ../test_helpers/geometry { bottom, holds_whole_bed, is_within, open_phone, window_of }
import ../test_helpers/shown { pairs_of, plant }
import ../test_helpers/steps { explain_what_if, fill, fill_all, select, suppose }

with test_tabs

fn has_room_for_bed(tab: BrowserTab) -> Bool {
  garden = tab.bounding_box(css(".lawn"))
  garden.width >= 240.0 and garden.height >= 200.0 and holds_whole_bed(tab)
}

fn scrolls_sideways(tab: BrowserTab) -> Bool { tab.overflows_horizontally(css("html, aside")) }

test "a small window has the whole bed, and its controls can be pressed" {
  set_time_limit(5m)
  (width, height) = each((320, 200), (427, 267), (360, 330), (412, 380), (320, 330))
  bed = each("cottage-1", "abbey-1")
  tab = open_phone("/?bed={bed}", width: width, height: height)
  tab.set_frame_rate(4)
  expect has_room_for_bed(tab) and not scrolls_sideways(tab)

  for button in ["Zoom in", "Zoom out", "Zoom in", "Show all"] {
    tab.click(button)
    wait(1s)
    expect holds_whole_bed(tab) == (button != "Zoom in")
  }

  tab.click("Hint")
  expect tab.is_visible("Tell me more") and not scrolls_sideways(tab)
  if bed == "cottage-1" {
    fill(tab, "A2", "PP")
    expect pairs_of(tab, "A2") == "PP ??"
  }
}

test "a larger window gives the garden all the width that the controls leave" {
  set_time_limit(120s)
  tab = open_tab("/?bed=cottage-1")
  for (width, height, garden) in [(1280, 800, 896.0), (390, 780, 390.0), (780, 390, 460.0)] {
    tab.resize(width, height)
    expect tab.bounding_box(css(".lawn")).width == garden
  }
}

// Pointing at a thing scrolls to it, and fails the test if something else is in the way.
fn can_reach(tab: BrowserTab, target: Str, width: Int, height: Int) -> Bool {
  tab.hover(target)
  is_within(tab.bounding_box(target), window_of(width, height))
}

// These are on both sides of each size at which the layout changes.
const widths = [320, 371, 480, 559, 560, 577, 700, 896, 897, 1600]
const heights = [200, 250, 290, 330, 370, 371, 560, 900]

test "in any window, the garden has room, and it and the controls are only a scroll up or down" {
  set_time_limit(5m)
  tab = open_tab("/?bed=abbey-9999")
  tab.set_frame_rate(4)
  width = each(widths)
  for height in heights {
    tab.resize(width, height)
    expect has_room_for_bed(tab) and not scrolls_sideways(tab)
    expect tab.bounding_box(css(".lawn")).height <= F64(height)
    for target in [css(".counts li:last-child"), "Hint", "Zoom in", "How to play"] {
      expect can_reach(tab, target, width, height)
    }
  }
}

test "in the smallest windows, each card's and each dialog's buttons can be pressed" {
  set_time_limit(5m)
  (width, height) = each((320, 200), (560, 200), (320, 371))
  tab = open_phone(window_1, width: width, height: height)
  tab.set_frame_rate(4)
  suppose(tab, "A2", "TT")
  for button in ["Rule it out", "Hint", "Tell me more", "Write it in", "Undo", "Start over"] {
    expect not scrolls_sideways(tab)
    tab.click(button)
  }

  for (opener, closer) in [
    (Text("How to play"), "Back to the garden"),
    (css(".current"), "Close"),
  ] {
    tab.click(opener)
    expect not tab.overflows_horizontally(css("dialog"))
    tab.click(closer)
  }

  fill_all(tab, window_answer)
  expect has_room_for_bed(tab) and not scrolls_sideways(tab)
  tab.click("Sow another")
  expect tab.address() == "/?bed=window-2"
}

test "on a phone, the whole bed and its controls are in sight together" {
  set_time_limit(120s)
  tab = open_phone("/?bed=abbey-1")
  expect not tab.overflows_horizontally(css("html"))
  (lawn, tools) = (tab.bounding_box(css(".lawn")), tab.bounding_box(css(".tools")))
  expect bottom(tab.bounding_box(css(plant("G1")))) < bottom(lawn) and bottom(tools) <= 780.0
  expect tab.bounding_box(css(".bed")).width == 390.0

  tab.click("How to play")
  expect not tab.overflows_horizontally(css("dialog"))
}

fn are_in_sight(tab: BrowserTab, selector: Str) -> Bool {
  (boxes, panel) = (tab.bounding_boxes(css(selector)), tab.bounding_box(css("aside")))
  bottom(panel) <= 780.0 and not boxes.is_empty() and boxes.all(box => is_within(box, panel))
}

test "on a phone, the choices stay in sight with a trial's card and its endings" {
  set_time_limit(120s)
  tab = open_phone(window_1)
  suppose(tab, "B2", "Pp")
  for (name, pair) in [("A3", "Pp"), ("A2", "PP")] {
    fill(tab, name, pair)
    expect are_in_sight(tab, ".choice") and are_in_sight(tab, ".trial h3, .trial button")
  }

  expect tab.is_visible("Rule it out") and not tab.overflows_horizontally(css("aside"))
}

test "on a phone, Show me brings its words into sight with the choices" {
  set_time_limit(5m)
  tab = open_phone("/?bed=cloister-203")
  explain_what_if(tab)
  tab.click("Show me")
  wait(1s)
  expect are_in_sight(tab, ".words, #rule-out") and are_in_sight(tab, ".choice")
  tab.click("Rule it out")
  wait(1s)
  expect are_in_sight(tab, ".picker")
}

test "on a phone, Fill the rest is easy to tap, and the list fits and stays put" {
  set_time_limit(120s)
  (width, height) = each((390, 780), (360, 740), (320, 640), (780, 390))
  tab = open_phone(window_1)
  tab.resize(width, height)
  fill(tab, "A3", "Pp")
  select(tab, "B2")
  (buttons, rows) = (css(".counts button"), css(".counts li"))
  expect tab.bounding_boxes(buttons).map(box => min(box.width, box.height) >= 44.0) == [true, true]
  expect ["html", "aside", ".counts"].all(part => not tab.overflows_horizontally(css(part)))

  before = tab.bounding_boxes(rows).map(box => box.height)
  tab.tap(css(".counts li:first-child button"))
  expect pairs_of(tab, "A2") == "?? tt"
  expect tab.bounding_boxes(rows).map(box => box.height) == before
}

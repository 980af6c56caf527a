// The layout in windows of every shape, from 320 by 200 up.
import test_tabs { BrowserTab, css, open_tab, wait }
import ./playing { fill, pairs_of }
import ./sight { holds_whole_bed, open_phone }

with test_tabs

fn has_room_for_bed(tab: BrowserTab) -> Bool {
  garden = tab.bounding_box(css(".lawn"))
  garden.width >= 240.0 and garden.height >= 200.0 and holds_whole_bed(tab)
}

fn scrolls_sideways(tab: BrowserTab) -> Bool { tab.overflows_horizontally(css("html, aside")) }

test "a small window has the whole bed, and its controls can be pressed" {
  set_time_limit(5m)
  (width, height) = each((320, 200), (427, 267), (360, 330), (412, 380), (320, 330))
  bed = each("cottage-1", "abbey-1")
  tab = open_phone("/?bed={bed}", width: width, height: height)
  tab.set_frame_rate(4)
  expect has_room_for_bed(tab) and not scrolls_sideways(tab)

  for button in ["Zoom in", "Zoom out", "Zoom in", "Show all"] {
    tab.click(button)
    wait(1s)
    expect holds_whole_bed(tab) == (button != "Zoom in")
  }

  tab.click("Hint")
  expect tab.is_visible("Tell me more") and not scrolls_sideways(tab)
  if bed == "cottage-1" {
    fill(tab, "A2", "PP")
    expect pairs_of(tab, "A2") == "PP ??"
  }
}

test "a larger window gives the garden all the width that the controls leave" {
  set_time_limit(120s)
  tab = open_tab("/?bed=cottage-1")
  for (width, height, garden) in [(1280, 800, 896.0), (390, 780, 390.0), (780, 390, 460.0)] {
    tab.resize(width, height)
    expect tab.bounding_box(css(".lawn")).width == garden
  }
}

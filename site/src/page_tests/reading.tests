// Where a hint's words open, in a window that's too short for all of them.
import test_tabs { BoundingBox, BrowserTab, css, wait }
import ../test_helpers/beds { window_1 }
import ../test_helpers/geometry { is_within, open_phone, window_of }
import ../test_helpers/shown { pairs_of, text_of }
import ../test_helpers/steps { explain_what_if, fill, follow_hints }

with test_tabs

// Whether the first line of the card's words is in the window, with nothing over it.
fn shows_first_line(tab: BrowserTab, width: Int, height: Int) -> Bool {
  wait(1s)
  line = BoundingBox { ..tab.bounding_box(css(".words p:first-of-type")), height: 18.0 }
  is_within(line, tab.bounding_box(css("aside")))
    and is_within(line, window_of(width, height))
    and not line.overlaps(tab.bounding_box(css(".standing")))
}

test "on a short phone, an explanation opens at its first line, and its button is a scroll down" {
  set_time_limit(5m)
  tab = open_phone("/?bed=cloister-203", width: 375, height: 553)
  explain_what_if(tab)
  expect text_of(tab, ".words p:first-of-type") == "Suppose A3 is tt."
  expect shows_first_line(tab, 375, 553) and tab.is_focused("Write it in")

  tab.scroll_by(css("aside"), 0.0, 150.0)
  tab.click("Write it in")
  expect pairs_of(tab, "A3").ends_with("Tt")
}

const short_windows = [
  (320, 200), (412, 380), (320, 371), (375, 553), (560, 200), (780, 390), (900, 220), (1280, 400),
]

test "in any window, a nudge, an explanation and Show me each open at their first line" {
  set_time_limit(10m)
  tab = open_phone("/?bed=cloister-203")
  tab.set_frame_rate(4)
  follow_hints(tab, 25)
  for (width, height) in short_windows {
    tab.resize(width, height)
    for button in ["Hint", "Tell me more", "Show me"] {
      tab.click(button)
      expect shows_first_line(tab, width, height)
    }

    expect tab.is_focused("Rule it out")
    tab.click("Drop it")
  }
}

test "the hints that keys bring open at their first line, and Enter goes through them" {
  set_time_limit(5m)
  (width, height) = each(short_windows)
  tab = open_phone(window_1, width: width, height: height)
  tab.set_frame_rate(4)
  fill(tab, "B1", "PP")
  for keys in ["h", "enter h", "enter"] {
    for key in keys.words() { tab.press(key) }
    expect shows_first_line(tab, width, height)
  }

  tab.press("enter")
  expect pairs_of(tab, "B1") == "Pp T?" and tab.count(css(".hint")) == 0
}

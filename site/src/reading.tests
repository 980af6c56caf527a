// Where a hint's words open, in a window that's too short for all of them.
import test_tabs { BoundingBox, BrowserTab, css, wait }
import ./playing { explain_what_if, pairs_of, text_of }
import ./sight { is_within, open_phone, window_of }

with test_tabs

// Whether the first line of the card's words is in the window, with nothing over it.
fn shows_first_line(tab: BrowserTab, width: Int, height: Int) -> Bool {
  wait(1s)
  line = BoundingBox { ..tab.bounding_box(css(".words p:first-of-type")), height: 18.0 }
  is_within(line, tab.bounding_box(css("aside")))
    and is_within(line, window_of(width, height))
    and not line.overlaps(tab.bounding_box(css(".standing")))
}

test "on a short phone, an explanation opens at its first line, and its button is a scroll down" {
  set_time_limit(5m)
  tab = open_phone("/?bed=cloister-203", width: 375, height: 553)
  explain_what_if(tab)
  expect text_of(tab, ".words p:first-of-type") == "Suppose A3 is tt."
  expect shows_first_line(tab, 375, 553) and tab.is_focused("Write it in")

  tab.scroll_by(css("aside"), 0.0, 150.0)
  tab.click("Write it in")
  expect pairs_of(tab, "A3").ends_with("Tt")
}

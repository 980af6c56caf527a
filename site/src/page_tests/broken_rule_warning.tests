// The words "A rule is broken", beside the count of blooms.
import test_tabs { BrowserTab, css, open_tab }
import ../test_helpers/beds { window_1, window_answer }
import ../test_helpers/geometry { is_within, open_phone, window_of }
import ../test_helpers/shown { text_of }
import ../test_helpers/steps { choose, fill, fill_all, select, suppose }

with test_tabs

const warning = "A rule is broken"

test "on a phone, a full bed that's wrong says so beside its count, and the choices stay put" {
  set_time_limit(120s)
  tab = open_phone(window_1, width: 390, height: 664)
  choices = tab.bounding_boxes(css(".choice"))
  fill(tab, "A1", "Tt")
  fill_all(tab, window_answer[1..])
  expect text_of(tab, ".blooms") == "6 of 6 in bloom" and tab.is_visible(warning)
  expect tab.bounding_boxes(css(".choice")) == choices
  for box in choices + tab.bounding_boxes(css(".blooms, .alarm")) {
    expect is_within(box, tab.bounding_box(css("aside"))) and is_within(box, window_of(390, 664))
  }

  fill(tab, "A1", "TT")
  expect tab.count(css(".alarm")) == 0 and tab.is_visible("The whole bed is in bloom")
}

fn warns(tab: BrowserTab) -> Bool { text_of(tab, ".alarm") == warning }

test "pencil or ink that breaks a rule is warned of, and a wrong note that breaks none isn't" {
  tab = open_tab(window_1)
  suppose(tab, "A3", "Pp")
  expect not warns(tab)
  fill(tab, "C1", "Pp")
  expect warns(tab)
  tab.click("Drop it")
  expect not warns(tab)

  fill(tab, "B1", "PP")
  expect warns(tab) and text_of(tab, ".problem") == "B1 is PP, but its parent A1 is pp."
  tab.click("Hint")
  expect warns(tab)
  tab.click("Undo")
  fill(tab, "A1", "Tt")
  expect not warns(tab)
}

test "in any window, a choice that breaks a rule brings the warning into sight, and moves nothing" {
  set_time_limit(5m)
  (width, height) = each(
    (320, 200),
    (412, 380),
    (320, 400),
    (375, 553),
    (560, 200),
    (780, 390),
    (900, 220),
    (1280, 800),
  )
  tab = open_tab(window_1)
  tab.resize(width, height)
  tab.set_frame_rate(4)
  select(tab, "A2")
  if each(false, true) { suppose(tab, "A2", "?p") }

  tab.hover(css(".gene:last-child .choice:first-of-type"))
  choices = tab.bounding_boxes(css(".choice"))
  choose(tab, "TT")
  expect warns(tab) and tab.bounding_boxes(css(".choice")) == choices
  (count, alarm) = (tab.bounding_box(css(".blooms span")), tab.bounding_box(css(".alarm")))
  for box in [count, alarm] {
    expect is_within(box, tab.bounding_box(css("aside")))
      and is_within(box, window_of(width, height))
  }

  expect not count.overlaps(alarm) and not tab.overflows_horizontally(css("html, aside"))
  choose(tab, "TT")
  expect not warns(tab) and tab.bounding_boxes(css(".choice")) == choices
}

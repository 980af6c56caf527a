// The words "A rule is broken", beside the count of blooms.
import test_tabs { BrowserTab, css, open_tab }
import ./playing { fill, fill_all, suppose, text_of }
import ./sight { is_within, open_phone, window_of }

with test_tabs

const window = "/?bed=window-1"
const warning = "A rule is broken"

test "on a phone, a full bed that's wrong says so beside its count, and the choices stay put" {
  set_time_limit(120s)
  tab = open_phone(window, width: 390, height: 664)
  choices = tab.bounding_boxes(css(".choice"))
  fill_all(tab, [
    ("A1", "Tt"), ("A2", "Pp tt"), ("A3", "Pp Tt"), ("B1", "Pp Tt"), ("B2", "PP"), ("C1", "PP Tt"),
  ])
  expect text_of(tab, ".blooms") == "6 of 6 in bloom" and tab.is_visible(warning)
  expect tab.bounding_boxes(css(".choice")) == choices
  for box in choices + tab.bounding_boxes(css(".blooms, .alarm")) {
    expect is_within(box, tab.bounding_box(css("aside"))) and is_within(box, window_of(390, 664))
  }

  fill(tab, "A1", "TT")
  expect tab.count(css(".alarm")) == 0 and tab.is_visible("The whole bed is in bloom")
}

fn warns(tab: BrowserTab) -> Bool { text_of(tab, ".alarm") == warning }

test "pencil or ink that breaks a rule is warned of, and a wrong note that breaks none isn't" {
  tab = open_tab(window)
  suppose(tab, "A3", "Pp")
  expect not warns(tab)
  fill(tab, "C1", "Pp")
  expect warns(tab)
  tab.click("Drop it")
  expect not warns(tab)

  fill(tab, "B1", "PP")
  expect warns(tab) and text_of(tab, ".problem") == "B1 is PP, but its parent A1 is pp."
  tab.click("Hint")
  expect warns(tab)
  tab.click("Undo")
  fill(tab, "A1", "Tt")
  expect not warns(tab)
}

// The keys in a bed that's zoomed in, or that a small window has scrolled away.
import test_tabs { BrowserTab, css, open_tab, wait }
import ./playing { fill, pairs_of, plant, selected }
import ./sight { is_within }

with test_tabs

fn open_zoomed_in(name: Str) -> BrowserTab {
  tab = open_tab("/?bed=abbey-1")
  tab.set_frame_rate(4)
  fill(tab, name, "")
  tab.click("Zoom in")
  wait(1s)
  tab
}

fn scale(tab: BrowserTab) -> F64 {
  (tab.bounding_box(css(".bed")).width / tab.bounding_box(css(".lawn")).width * 100.0).round()
    / 100.0
}

fn is_in_frame(tab: BrowserTab, name: Str) -> Bool {
  is_within(tab.bounding_box(css("{plant(name)} .plot")), tab.bounding_box(css(".lawn")))
}

// It presses the grass at the lower left, and lets go this much further right and down.
fn drag_grass(tab: BrowserTab, across: F64, down: F64) {
  tab.point_at(css(".lawn"), 20.0, 700.0)
  tab.pointer_down()
  tab.point_at(css(".lawn"), 20.0 + across, 700.0 + down)
  tab.pointer_up()
  wait(1s)
}

test "the arrows and digits still play after a click on the grass, or a drag" {
  set_time_limit(120s)
  tab = open_zoomed_in("C4")
  drag_grass(tab, each(0.0, 80.0), 0.0)
  for key in ["left", "left", "2", "0"] { tab.press(key) }
  wait(1s)
  expect selected(tab) == "C2" and is_in_frame(tab, "C2") and pairs_of(tab, "C2") == "Pp ?t"
  expect pairs_of(tab, "C4") == "?? ??" and scale(tab) == 2.0
}

test "a digit brings the plant that it writes on into sight" {
  set_time_limit(120s)
  tab = open_zoomed_in("G1")
  expect not is_in_frame(tab, "G1")
  tab.press("2")
  wait(1s)
  expect pairs_of(tab, "G1") == "Pp ??" and is_in_frame(tab, "G1") and scale(tab) == 2.0
}

// Measures where things are on the screen, which moves a test to Chromium.
import test_tabs { BoundingBox, BrowserTab, css, open_blank_tab }

pub fn open_phone(address: Str, width: Int = 390, height: Int = 780) -> BrowserTab {
  tab = open_blank_tab()
  tab.add_touch_screen()
  tab.visit(address)
  tab.resize(width, height)
  tab
}

pub fn bottom(box: BoundingBox) -> F64 { box.y + box.height }

// It allows a pixel for rounding.
pub fn is_within(inner: BoundingBox, outer: BoundingBox) -> Bool {
  outer.x - 1.0 <= inner.x
    and outer.y - 1.0 <= inner.y
    and inner.x + inner.width <= outer.x + outer.width + 1.0
    and bottom(inner) <= bottom(outer) + 1.0
}

pub fn window_of(width: Int, height: Int) -> BoundingBox {
  BoundingBox { x: 0.0, y: 0.0, width: F64(width), height: F64(height) }
}

pub fn holds_whole_bed(tab: BrowserTab) -> Bool {
  frame = tab.bounding_box(css(".lawn"))
  tab.bounding_boxes(css(".bed .plot, .bed .tag")).all(box => is_within(box, frame))
}

// How far the bed is zoomed in, to two places.
pub fn scale(tab: BrowserTab) -> F64 {
  (tab.bounding_box(css(".bed")).width / tab.bounding_box(css(".lawn")).width * 100.0).round()
    / 100.0
}

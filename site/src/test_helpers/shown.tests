// Reads back what the page shows.
import test_tabs { BrowserTab, css }

// Where a plant is, counting from 0, given its name on the page, such as "B2".
pub fn row_and_place(name: Str) -> (Int, Int) { (Int(name[0]) - Int('A'), Int(name[1]) - Int('1')) }

// The selector of the plant with this name.
pub fn plant(name: Str) -> Text {
  (row, place) = row_and_place(name)
  "#plant-{row}-{place}"
}

// The words of the one line that has a red tag, or none if no line has.
pub fn red_line(tab: BrowserTab) -> Text? {
  red = ".line:has([data-standing=broken])"
  if tab.count(css(red)) == 0 { return none }
  tab.attribute(css(red), "aria-label")
}

// The pairs that are drawn under a plant.
pub fn pairs_of(tab: BrowserTab, name: Str) -> Text { pods_in(tab, plant(name)) }

pub fn pods_in(tab: BrowserTab, selector: Str, pod: Str = ".pod") -> Text {
  tab.texts(css("{selector} {pod}")).map(text => text.replace(" ", "")).join(" ")
}

// The text that's drawn, without the words that follow it for a screen reader alone.
pub fn text_of(tab: BrowserTab, selector: Str) -> Text {
  spoken = tab.texts(css(":is({selector}) .spoken"))
  tab.texts(css(selector))
    .map(text => Text((spoken.filter_map(end => text.strip_suffix(end)).first() else text).trim()))
    .join(" | ")
}

pub fn selected(tab: BrowserTab) -> Text { text_of(tab, ".planting[aria-pressed=true] .name") }

// The pairs in the bed that have any pencil.
pub fn penciled(tab: BrowserTab) -> Text { pods_in(tab, ".bed", pod: ".penciled") }

pub fn trial_heading(tab: BrowserTab) -> Text { text_of(tab, ".trial h3") }

// Whether "What if?" is waiting for its supposition.
pub fn is_supposing(tab: BrowserTab) -> Bool {
  pressed = tab.attribute(css("#what-if"), "aria-pressed")
  expect pressed == "true" or pressed == "false"
  pressed == "true"
}

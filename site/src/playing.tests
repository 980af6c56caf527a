// Steps and questions that the page tests share.
import test_tabs { BrowserTab, css, role }

// The selector of a plant, given its name on the page, such as "B2".
pub fn plant(name: Str) -> Text { "#plant-{Int(name[0]) - Int('A')}-{Int(name[1]) - Int('1')}" }

// Selects a plant, and presses the button for each of the pairs, as in "Pp TT".
pub fn fill(tab: BrowserTab, name: Str, pairs: Str) {
  tab.click(css(plant(name)))
  for pair in pairs.words() { choose(tab, pair) }
}

// Finds the button by the name that a screen reader is given, as in "strong P, unknown".
pub fn choose(tab: BrowserTab, pair: Str) {
  copies = pair.bytes.map(letter => match letter {
    'P' | 'T' => "strong {Char(letter)}"
    'p' | 't' => "weak {Char(letter)}"
    else => "unknown"
  })

  tab.click(role(:button, copies.join(", ")))
}

// Begins a trial with one note, as in "Pp".
pub fn suppose(tab: BrowserTab, name: Str, pair: Str) {
  tab.click("What if?")
  fill(tab, name, pair)
}

// Presses "Fill the rest" for the one count whose words have these in them, as in "A3 to C1".
pub fn fill_rest(tab: BrowserTab, count: Str) {
  tab.click(css(".counts button[aria-label*='{count}']"))
}

pub fn follow_hints(tab: BrowserTab, hints: Int) {
  for _ in 0..hints {
    for button in ["Hint", "Tell me more", "Write it in"] { tab.click(button) }
  }
}

// Opens cloister-203's first what-if as far as its explanation.
pub fn explain_what_if(tab: BrowserTab) {
  follow_hints(tab, 25)
  for button in ["Hint", "Tell me more"] { tab.click(button) }
}

// The words of the one line that has a red tag, or none if no line has.
pub fn red_line(tab: BrowserTab) -> Text? {
  red = ".line:has([data-standing=broken])"
  if tab.count(css(red)) == 0 { return none }
  tab.attribute(css(red), "aria-label")
}

// The pairs that are drawn under a plant.
pub fn pairs_of(tab: BrowserTab, name: Str) -> Text { pods_in(tab, plant(name)) }

pub fn pods_in(tab: BrowserTab, selector: Str, pod: Str = ".pod") -> Text {
  tab.texts(css("{selector} {pod}")).map(text => text.replace(" ", "")).join(" ")
}

// The text that's drawn, without the words that follow it for a screen reader alone.
pub fn text_of(tab: BrowserTab, selector: Str) -> Text {
  spoken = tab.texts(css(":is({selector}) .spoken"))
  tab.texts(css(selector))
    .map(text => Text((spoken.filter_map(end => text.strip_suffix(end)).first() else text).trim()))
    .join(" | ")
}

pub fn selected(tab: BrowserTab) -> Text { text_of(tab, ".planting[aria-pressed=true] .name") }

// The answer to the first cottage plot, which was worked out by hand from its flowers and tags.
pub const cottage_answer: List<(Text, Text)> = [
  ("A1", "PP"), ("A2", "PP tt"), ("A3", "Tt"), ("A4", "Pp Tt"), ("B1", "PP"), ("B2", "Pp Tt"),
  ("B3", "TT"), ("C1", "Pp Tt"), ("C2", "Pp TT"), ("D1", "Pp TT"),
]

pub fn fill_all(tab: BrowserTab, answer: [(Text, Text)]) {
  for (name, pairs) in answer { fill(tab, name, pairs) }
}

// Does what a player would do on the page.
import test_tabs { BrowserTab, css, role }
import ./shown { plant }

pub fn select(tab: BrowserTab, name: Str) { tab.click(css(plant(name))) }

// Selects a plant, and presses the button for each of the pairs, as in "Pp TT".
pub fn fill(tab: BrowserTab, name: Str, pairs: Str) {
  select(tab, name)
  for pair in pairs.words() { choose(tab, pair) }
}

pub fn fill_all(tab: BrowserTab, answer: [(Text, Text)]) {
  for (name, pairs) in answer { fill(tab, name, pairs) }
}

// Finds the button by the name that a screen reader is given, as in "strong P, unknown".
pub fn choose(tab: BrowserTab, pair: Str) {
  copies = pair.bytes.map(letter => match letter {
    'P' | 'T' => "strong {Char(letter)}"
    'p' | 't' => "weak {Char(letter)}"
    else => "unknown"
  })

  tab.click(role(:button, copies.join(", ")))
}

// Begins a trial with one note, as in "Pp".
pub fn suppose(tab: BrowserTab, name: Str, pair: Str) {
  tab.click("What if?")
  fill(tab, name, pair)
}

// Presses "Fill the rest" for the one count whose words have these in them, as in "A3 to C1".
pub fn fill_rest(tab: BrowserTab, count: Str) {
  tab.click(css(".counts button[aria-label*='{count}']"))
}

pub fn follow_hints(tab: BrowserTab, hints: Int) {
  for _ in 0..hints {
    for button in ["Hint", "Tell me more", "Write it in"] { tab.click(button) }
  }
}

pub fn solve_by_hints(tab: BrowserTab) {
  while not tab.is_disabled("Hint") { follow_hints(tab, 1) }
}

// Opens cloister-203's first what-if as far as its explanation.
pub fn explain_what_if(tab: BrowserTab) {
  follow_hints(tab, 25)
  for button in ["Hint", "Tell me more"] { tab.click(button) }
}

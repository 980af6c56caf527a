// What a screen reader is given. It may ignore capitals and punctuation, so these tests do too.
import test_tabs { BrowserTab, css, open_tab }
import ./playing { fill, plant, text_of }

with test_tabs

const window = "/?bed=window-1"

fn sound_of(text: Str) -> Text {
  letters = text.lower_ascii().bytes.map(c => if c is 'a'..='z' | '0'..='9' { c } else { ' ' })
  letters.utf8_lossy().words().list().join(" ")
}

// The text of each part of an element that has nothing hidden from a screen reader.
fn heard_in(tab: BrowserTab, selector: Str) -> List<Text> {
  tab.texts(
    css("{selector} :not([aria-hidden=true], [aria-hidden=true] *, :has([aria-hidden=true]))")
  )
}

test "a plant's ten choices sound different, and so does the plant with each of its color notes" {
  tab = open_tab(window)
  fill(tab, "A2", "")
  choices = List.filled_by(10, i => {
    css(".gene:nth-of-type({i / 5 + 1}) .choice:nth-of-type({i % 5 + 1})")
  })

  expect Set.of(choices.map(choice => sound_of(tab.name_of(choice)))).size == 10

  // The second 5 rubs the note out. A plant may wilt, so its growth is left off the end.
  var names = Set<Text>()
  for key in ["1", "2", "3", "4", "5", "5"] {
    tab.press(key)
    names.add(sound_of(tab.name_of(css(plant("A2"))).cut_last(',').0))
  }

  expect names.size == 6
}

test "a hint tells a screen reader each copy in words, and prints the letters" {
  tab = open_tab(window)
  for button in ["Hint", "Tell me more"] { tab.click(button) }
  expect heard_in(tab, ".words")
    == ["A1 is weak p, weak p and must hand down a weak p.", "So B1 is strong P, weak p."]
  expect text_of(tab, ".hint p") == "A1 is pp and must hand down a p. | So B1 is Pp."
}

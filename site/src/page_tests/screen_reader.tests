// What a screen reader is given. It may ignore capitals and punctuation, so these tests do too.
import test_tabs { BrowserTab, css, open_tab }
import ../genes { Gene }
import ../notes { Note }
import ../test_helpers/beds { window_1 }
import ../test_helpers/shown { plant, text_of }
import ../test_helpers/steps { fill, select, suppose }

with test_tabs

fn sound_of(text: Str) -> Text {
  letters = text.lower_ascii().bytes.map(c => if c is 'a'..='z' | '0'..='9' { c } else { ' ' })
  letters.utf8_lossy().words().list().join(" ")
}

// The text of each part of an element that has nothing hidden from a screen reader.
fn heard_in(tab: BrowserTab, selector: Str) -> List<Text> {
  tab.texts(
    css("{selector} :not([aria-hidden=true], [aria-hidden=true] *, :has([aria-hidden=true]))")
  )
}

test "a plant's ten choices sound different, and so does the plant with each of its color notes" {
  tab = open_tab(window_1)
  select(tab, "A2")
  choices = List.filled_by(10, i => {
    css(".gene:nth-of-type({i / 5 + 1}) .choice:nth-of-type({i % 5 + 1})")
  })

  expect Set.of(choices.map(choice => sound_of(tab.name_of(choice)))).size == 10

  // The second 5 rubs the note out. A plant may wilt, so its growth is left off the end.
  var names = Set<Text>()
  for key in ["1", "2", "3", "4", "5", "5"] {
    tab.press(key)
    names.add(sound_of(tab.name_of(css(plant("A2"))).cut_last(',').0))
  }

  expect names.size == 6
}

test "a hint tells a screen reader each copy in words, and prints the letters" {
  tab = open_tab(window_1)
  for button in ["Hint", "Tell me more"] { tab.click(button) }
  expect heard_in(tab, ".words p")
    == ["A1 is weak p, weak p and must hand down a weak p.", "So B1 is strong P, weak p."]
  expect text_of(tab, ".hint p") == "A1 is pp and must hand down a p. | So B1 is Pp."
}

// The words that spell a pair, or name a copy without the right "strong" or "weak" before it.
fn bare_letters(text: Str) -> List<Text> {
  var found = List<Text>(), before = ""
  for word in text.words() {
    bare = word.bytes.filter(c => c is 'a'..='z' | 'A'..='Z' | '0'..='9' | '\'').utf8_lossy()
    copies = bare.strip_suffix("'s") else bare
    if not copies.is_empty() and copies.bytes.all(c => c is 'P' | 'p' | 'T' | 't') {
      strength = if copies.bytes[0] is 'P' | 'T' { "strong" } else { "weak" }
      if copies.size > 1 or before != strength { found.push(word) }
    }

    before = bare
  }

  found
}

expect bare_letters("A1 is “pp”, with a p, weak P (weak t) and p's that can't.")
  == ["“pp”,", "p,", "P", "p's"]

// The text of each element that begins with a picture or a hidden twin, without those. It leaves
// out the few that have pictures further on, since a picture's letters can't be told from text.
fn heard_after_hidden(tab: BrowserTab) -> List<Text> {
  hidden = Set.of(tab.texts(css("[aria-hidden=true]")).map(text => text.replace(" ", "")))
  left_out = "[aria-label], svg *, .ground, figure, .offspring"
  tab.texts(css(":has(> [aria-hidden=true], > svg):not({left_out})")).map(text => {
    words = text.words().list()
    var start = 0
    loop {
      ends = List.filled_by(words.size - start, more => start + more + 1)
      start = ends.last_where(end => hidden.has(words[start..end].join(""))) else break
    }

    words[start..].join(" ")
  })
}

// Whatever in the page's text or labels a screen reader would be given only as letters.
fn unspoken(tab: BrowserTab) -> List<Text> {
  var found = (heard_in(tab, "body") + heard_after_hidden(tab)).flat_map(text => bare_letters(text))
  for gene in Gene.all {
    for note in Note.all {
      pair = note.spelled(gene)
      if tab.count(css("[aria-label~='{pair}'], [aria-label~='{pair},']")) > 0 { found.push(pair) }
    }
  }

  found
}

test "no gene is given as bare letters in the bed, the choices, a message, a trial or the help" {
  set_time_limit(120s)
  tab = open_tab(window_1)
  expect unspoken(tab) == []
  fill(tab, "B1", "PP")
  expect tab.count(css(".problem")) == 1 and unspoken(tab) == []
  tab.click("Undo")
  for pair in ["P?", "Pp", "TT", "?t"] {
    suppose(tab, "A2", pair)
    expect tab.count(css(".trial")) == 1 and unspoken(tab) == []
    tab.click("Drop it")
  }

  for button in ["How to play", "Keys"] { tab.click(button) }
  expect unspoken(tab) == []
}

test "no gene is given as bare letters in any hint of a bed, or in the saved words of Show me" {
  set_time_limit(5m)
  tab = open_tab("/?bed=cloister-203")
  var shown = 0
  while not tab.is_disabled("Hint") {
    for button in ["Hint", "Tell me more"] {
      tab.click(button)
      expect heard_in(tab, ".hint").flat_map(text => bare_letters(text)) == []
    }

    if not tab.is_visible("Show me") {
      tab.click("Write it in")
      continue
    }

    tab.click("Show me")
    tab.reload()
    expect heard_in(tab, ".words").size > 2 and unspoken(tab) == []
    tab.click("Rule it out")
    shown += 1
  }

  expect shown > 0 and unspoken(tab) == []
}

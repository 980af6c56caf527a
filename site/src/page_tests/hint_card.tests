// Asking for a hint, reading it and following it. hints.tests has the reasoning behind it.
import test_tabs { BoundingBox, BrowserTab, css, open_tab, wait }
import ../keys
import ../test_helpers/beds { window_1 }
import ../test_helpers/geometry { is_within, open_phone, window_of }
import ../test_helpers/shown { pairs_of, penciled, pods_in, red_line, text_of }
import ../test_helpers/steps { explain_what_if, fill, follow_hints, select }

with test_tabs

test "a hint says where to look, then why, and then writes it in" {
  tab = open_tab("/")
  tab.click("Hint")
  expect text_of(tab, ".hint p") == "Compare the height of B1 with its parents'."
  expect tab.count(css(".hinted")) == 3

  tab.click("Tell me more")
  expect text_of(tab, ".hint p") == "B1 is tt, and took a t from each parent. | So A2 has a t."
  expect pairs_of(tab, "A2") == "?? ??" and not tab.is_visible("Show me")

  tab.click("Write it in")
  expect pairs_of(tab, "A2") == "?? ?t" and tab.count(css(".hint, .hinted")) == 0
}

test "a hint points out a mistake first, and rubs out only that" {
  tab = open_tab("/")
  fill(tab, "C1", "PP Tt")
  tab.click("Hint")
  expect text_of(tab, ".hint p") == "The color pair of C1 isn't right."
  tab.click("Rub it out")
  expect pairs_of(tab, "C1") == "?? Tt"
}

test "a hint stays while the player looks around, and goes when the notes change" {
  tab = open_tab("/")
  tab.click("Hint")
  tab.click("Tell me more")
  select(tab, "A2")
  expect tab.is_visible("Write it in")

  fill(tab, "A2", "tt")
  expect not tab.is_visible("Write it in")
  tab.click("Hint")
  expect tab.is_visible("Tell me more")
}

test "Escape closes a hint and writes nothing, and the next hint starts again" {
  tab = open_tab(window_1)
  for button in ["Hint", "Tell me more"] { tab.click(button) }
  tab.press("escape")
  expect tab.count(css(".hint, .hinted")) == 0 and tab.is_disabled("Undo")
  tab.press("h")
  expect text_of(tab, ".hint p") == "Compare the color of B1 with its parents'."
}

test "only H and the Hint button bring a hint, even with a wrong note on the bed" {
  set_time_limit(120s)
  tab = open_tab("/")
  tab.set_frame_rate(1)
  fill(tab, "C1", "PP")
  wait(10m)
  expect tab.count(css(".hint, .hinted")) == 0

  for command in keys.commands() {
    tab.press(command.keys.replace("mod", "ctrl"))
    expect (tab.count(css(".hint, .hinted")) > 0) == (command.id == :hint)
    tab.press("escape")
  }

  for button in ["Undo", "Redo", "Start over", "Next bed", "Previous bed", "Hint"] {
    tab.click(button)
    expect (tab.count(css(".hint, .hinted")) > 0) == (button == "Hint")
  }
}

test "a what-if is explained step by step, and the hints go on to the end of the bed" {
  set_time_limit(5m)
  tab = open_tab("/?bed=cloister-1")
  var what_ifs = List<Text>()
  while not tab.is_disabled("Hint") {
    tab.press("h")
    expect tab.count(css(".hinted")) >= 1
    tab.click("Tell me more")
    if text_of(tab, ".hint p").starts_with("Suppose") { what_ifs.push(text_of(tab, ".hint p")) }
    tab.click("Write it in")
  }

  expect what_ifs.map(words => words.split_text(" | ").list()) == [
    [
      "Suppose A6 is PP.",
      "A6 is PP and must hand down a P. Then B5 is Pp.",
      "The line from A6 to F1 holds 9 weak color copies, but its plants have room for only 8.",
      "That can't be, so A6 is Pp.",
    ],
  ]
  expect text_of(tab, ".blooms") == "21 of 21 in bloom"
}

test "Show me pencils a what-if, and ruling it out writes what Write it in would have" {
  set_time_limit(120s)
  tab = open_tab("/?bed=cloister-203")
  explain_what_if(tab)
  tab.click("Write it in")
  written_in = pods_in(tab, ".bed")
  tab.click("Undo")
  tab.click("Hint")
  expect not tab.is_visible("Show me")
  tab.click("Tell me more")
  words = text_of(tab, ".hint p")

  tab.click("Show me")
  expect ["A3", "B2", "B3"].map(name => Text(pairs_of(tab, name)[3..])) == ["tt", "Tt", "Tt"]
  expect penciled(tab) == "tt Tt Tt"
  expect red_line(tab)?.starts_with("Row B") == true
  expect text_of(tab, ".words p") == words and words.starts_with("Suppose A3 is tt.")
  expect tab.is_focused("Rule it out")

  tab.click("Rule it out")
  expect pods_in(tab, ".bed") == written_in and pairs_of(tab, "A3").ends_with("Tt")
  expect tab.count(css(".words, .penciled")) == 0

  tab.click("Undo")
  expect text_of(tab, ".words p") == words
  tab.click("Undo")
  expect tab.count(css(".words, .penciled")) == 0 and pairs_of(tab, "A3").ends_with("?t")
}

test "the words of Show me stay until the trial changes" {
  set_time_limit(120s)
  tab = open_tab("/?bed=cloister-203")
  explain_what_if(tab)
  words = text_of(tab, ".hint p")
  tab.click("Show me")
  fill(tab, "A3", "tt")
  for key in ["backspace", "escape", "h", "w", "6"] { tab.press(key) }
  tab.reload()
  expect text_of(tab, ".words p") == words

  fill(tab, "B3", "Tt")
  expect tab.count(css(".words")) == 0 and not tab.is_visible("Rule it out")
  expect penciled(tab) == "tt Tt"
}

// Whether the first line of the card's words is in the window, with nothing over it.
fn shows_first_line(tab: BrowserTab, width: Int, height: Int) -> Bool {
  wait(1s)
  line = BoundingBox { ..tab.bounding_box(css(".words p:first-of-type")), height: 18.0 }
  is_within(line, tab.bounding_box(css("aside")))
    and is_within(line, window_of(width, height))
    and not line.overlaps(tab.bounding_box(css(".status-line")))
}

test "on a short phone, an explanation opens at its first line, and its button is a scroll down" {
  set_time_limit(5m)
  tab = open_phone("/?bed=cloister-203", width: 375, height: 553)
  explain_what_if(tab)
  expect text_of(tab, ".words p:first-of-type") == "Suppose A3 is tt."
  expect shows_first_line(tab, 375, 553) and tab.is_focused("Write it in")

  tab.scroll_by(css("aside"), 0.0, 150.0)
  tab.click("Write it in")
  expect pairs_of(tab, "A3").ends_with("Tt")
}

const short_windows = [
  (320, 200), (412, 380), (320, 371), (375, 553), (560, 200), (780, 390), (900, 220), (1280, 400),
]

test "in any window, a nudge, an explanation and Show me each open at their first line" {
  set_time_limit(10m)
  tab = open_phone("/?bed=cloister-203")
  tab.set_frame_rate(4)
  follow_hints(tab, 25)
  for (width, height) in short_windows {
    tab.resize(width, height)
    for button in ["Hint", "Tell me more", "Show me"] {
      tab.click(button)
      expect shows_first_line(tab, width, height)
    }

    expect tab.is_focused("Rule it out")
    tab.click("Drop it")
  }
}

test "the hints that keys bring open at their first line, and Enter goes through them" {
  set_time_limit(5m)
  (width, height) = each(short_windows)
  tab = open_phone(window_1, width: width, height: height)
  tab.set_frame_rate(4)
  fill(tab, "B1", "PP")
  for keys in ["h", "enter h", "enter"] {
    for key in keys.words() { tab.press(key) }
    expect shows_first_line(tab, width, height)
  }

  tab.press("enter")
  expect pairs_of(tab, "B1") == "Pp T?" and tab.count(css(".hint")) == 0
}

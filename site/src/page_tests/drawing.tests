// What the bed and the choices show as notes are written.
import test_tabs { BrowserTab, css, open_tab, role, wait }
import ../test_helpers/beds { cottage_answer }
import ../test_helpers/shown { pairs_of, plant, pods_in, text_of }
import ../test_helpers/steps { fill, fill_all, select }

with test_tabs

test "the bed shows what its flowers give away, and nothing more" {
  tab = open_tab("/")
  expect pods_in(tab, ".bed") == "P? tt ?? ?? pp T? P? T? P? tt P? T? pp T? ?? ?? ?? ?? P? T?"
  expect tab.count(css(".flower")) == 7
  expect tab.count(css(".plant[data-color=weak][data-height=strong] .cane")) == 2
  a1 = "A1, seen short and purple, color strong P, unknown, height weak t, weak t, growing"
  expect tab.is_visible(role(:button, a1))
}

test "each count has a tag that says what it counts" {
  tab = open_tab("/")
  expect tab.texts(css(".bed .tag")).map(tag => tag.replace(" ", ""))
    == ["6t", "2p", "2p", "2p", "5p", "1t"]
  expect tab.is_visible(role(:img, "Row A holds 6 weak height copies."))
  expect tab.is_visible(role(:img, "The line from A2 to C2 holds 2 weak color copies."))
}

test "a plant grows as its pairs are filled in, and blooms when both are settled" {
  tab = open_tab("/")
  a2 = plant("A2")
  fill(tab, "A2", "P?")
  expect tab.count(css("{a2} [data-color=strong] .bud")) == 1
  fill(tab, "A2", "tt")
  expect tab.count(css("{a2} [data-height=weak]")) == 1 and tab.count(css("{a2} .flower")) == 0
  expect text_of(tab, ".blooms") == "0 of 10 in bloom"

  fill(tab, "A2", "PP")
  expect pairs_of(tab, "A2") == "PP tt" and tab.count(css("{a2} .flower")) == 3
  expect text_of(tab, ".blooms") == "1 of 10 in bloom"
}

test "choosing a pair again rubs it out, down to what the flower shows" {
  tab = open_tab("/")
  fill(tab, "A4", "Pp TT")
  expect pairs_of(tab, "A4") == "Pp TT"
  fill(tab, "A4", "Pp T? T?")
  expect pairs_of(tab, "A4") == "P? T?"
}

test "a pair that goes against the plant's looks can't be chosen" {
  tab = open_tab("/")
  select(tab, "A3")
  expect text_of(tab, ".picker h2") == "Plant A3 seen tall and white"
  expect pods_in(tab, ".choice:enabled") == "pp TT Tt T?"
}

test "the counts through the selected plant keep up with what's written" {
  tab = open_tab("/")
  fill(tab, "C2", "Pp")
  expect text_of(tab, ".counts span")
    == "Row C | The line from A2 to C2 | The line from A4 to D1 | The line from A4 to D1"
  expect text_of(tab, ".counts small")
    == "1 of 2 found | 1 of 2 found | 3 of 5 found | 0 of 1 found"
  expect tab.count(css(".bed [data-standing=met]")) == 0

  fill(tab, "C1", "Pp")
  expect tab.count(css(".bed [data-standing=met]")) == 1
}

test "a plant that its parents couldn't have borne wilts until that's mended" {
  tab = open_tab("/")
  fill(tab, "A4", "PP")
  expect text_of(tab, ".problem") == "B3 is pp, but its parent A4 is PP."
  expect text_of(tab, "[data-growth=wilted] .name") == "B3"

  fill(tab, "A4", "Pp")
  expect tab.count(css(".problem, [data-growth=wilted]")) == 0
}

test "a full bed with a wrong count isn't solved, and says why" {
  tab = open_tab("/")
  fill_all(tab, cottage_answer[..9])
  fill(tab, "D1", "PP TT")
  expect tab.count(css(".solved")) == 0 and tab.count(css(".bed [data-standing=broken]")) == 2
  expect text_of(tab, ".problem")
    == "The line from A1 to D1 holds 2 weak color copies, but its plants have room for only 1."

  fill(tab, "D1", "Pp")
  expect text_of(tab, ".solved p")
    == "Every pair is right. 6 of its 10 plants were hiding a weak copy."
  expect text_of(tab, ".blooms") == "10 of 10 in bloom" and tab.count(css(".bee")) == 4
}

test "the plants that were seen in flower have pale labels, even after others bloom" {
  tab = open_tab("/")
  fill(tab, "A2", "PP tt")
  expect tab.texts(css(".name.seen")) == ["A1", "A3", "A4", "B1", "B2", "B3", "D1"]
}

test "the lines through the selected plant are lit" {
  tab = open_tab("/")
  select(tab, "B2")
  expect tab.attribute(css(".line.lit"), "aria-label")
    == "The line from A2 to C2 holds 2 weak color copies."
}

fn middle(tab: BrowserTab, selector: Str) -> (F64, F64) {
  box = tab.bounding_box(css(selector))
  (box.x + box.width / 2.0, box.y + box.height / 2.0)
}

test "a tag stands in line with the plants that it names" {
  set_time_limit(120s)
  tab = open_tab("/")
  for (words, near, far) in [
    ("Row C", "C2", "C1"), ("A2 to C2", "A2", "C2"), ("A1 to D1", "A1", "D1"),
  ] {
    (x, y) = middle(tab, ".line[aria-label*='{words}'] .tag")
    (near_x, near_y) = middle(tab, "{plant(near)} .plot")
    (far_x, far_y) = middle(tab, "{plant(far)} .plot")
    turn = (near_y - y).atan2(near_x - x) - (far_y - y).atan2(far_x - x)
    expect turn.sin().abs() < 0.02
  }
}

test "a hint's ring goes round the pair that it's about" {
  set_time_limit(120s)
  tab = open_tab("/")
  fill(tab, "C2", "Pp tt")
  tab.click("Hint")
  (x, y) = middle(tab, ".hinted")
  (pod_x, pod_y) = middle(tab, "{plant("C2")} .pod:has([data-gene=height])")
  expect (x - pod_x).abs() < 2.0 and (y - pod_y).abs() < 2.0
}

test "a tall plant stands well above a short one, and that above a seedling" {
  set_time_limit(120s)
  tab = open_tab("/")
  wait(1s)
  heights = ["A4", "A1", "A2"].map(name => tab.bounding_box(css("{plant(name)} .stem")).height)
  expect heights[0] > heights[1] * 2.0 and heights[1] > heights[2]
}

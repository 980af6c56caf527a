import test_tabs { css, open_tab, role }
import ./playing { fill, pairs_of, plant, pods_in, text_of }

with test_tabs

test "the bed shows what its flowers give away, and nothing more" {
  tab = open_tab("/")
  expect pods_in(tab, ".bed") == "P? tt ?? ?? pp T? P? T? P? tt P? T? pp T? ?? ?? ?? ?? P? T?"
  expect tab.count(css(".flower")) == 7
  expect tab.count(css(".plant[data-color=weak][data-height=strong] .cane")) == 2
  expect tab.is_visible(role(:button, "A1, seen short and purple, P? tt, growing"))
}

test "each count has a tag that says what it counts" {
  tab = open_tab("/")
  expect tab.texts(css(".tag")).map(tag => tag.replace(" ", ""))
    == ["6t", "2p", "2p", "2p", "5p", "1t"]
  expect tab.is_visible(role(:img, "Row A holds 6 weak height copies."))
  expect tab.is_visible(role(:img, "The line from A2 to C2 holds 2 weak color copies."))
}

test "a plant grows as its pairs are filled in, and blooms when both are settled" {
  tab = open_tab("/")
  a2 = plant("A2")
  fill(tab, "A2", "P?")
  expect tab.count(css("{a2} [data-color=strong] .bud")) == 1
  fill(tab, "A2", "tt")
  expect tab.count(css("{a2} [data-height=weak]")) == 1 and tab.count(css("{a2} .flower")) == 0
  expect text_of(tab, ".blooms") == "0 of 10 in bloom"

  fill(tab, "A2", "PP")
  expect pairs_of(tab, "A2") == "PP tt" and tab.count(css("{a2} .flower")) == 3
  expect text_of(tab, ".blooms") == "1 of 10 in bloom"
}

test "choosing a pair again rubs it out, down to what the flower shows" {
  tab = open_tab("/")
  fill(tab, "A4", "Pp TT")
  expect pairs_of(tab, "A4") == "Pp TT"
  fill(tab, "A4", "Pp T? T?")
  expect pairs_of(tab, "A4") == "P? T?"
}

test "a pair that goes against the plant's looks can't be chosen" {
  tab = open_tab("/")
  tab.click(css(plant("A3")))
  expect text_of(tab, ".picker h2") == "Plant A3 seen tall and white"
  expect pods_in(tab, ".choice:enabled") == "pp TT Tt T?"
}

import test_tabs { css, open_tab, role }

with test_tabs

test "the bed shows what its flowers give away, and nothing more" {
  tab = open_tab("/")
  expect tab.texts(css(".pod")).map(pod => pod.replace(" ", "")).join(" ")
    == "P? tt ?? ?? pp T? P? T? P? tt P? T? pp T? ?? ?? ?? ?? P? T?"
  expect tab.count(css(".flower")) == 7
  expect tab.count(css(".plant[data-color=weak][data-height=strong] .cane")) == 2
  expect tab.is_visible(role(:img, "A1, seen short and purple, P? tt, growing"))
}

test "each count has a tag that says what it counts" {
  tab = open_tab("/")
  expect tab.texts(css(".tag")).map(tag => tag.replace(" ", ""))
    == ["6t", "2p", "2p", "2p", "5p", "1t"]
  expect tab.is_visible(role(:img, "Row A holds 6 weak height copies."))
  expect tab.is_visible(role(:img, "The line from A2 to C2 holds 2 weak color copies."))
}

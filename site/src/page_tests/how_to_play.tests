// The "How to play" dialog, and the primer beside the bed.
import test_tabs { css, open_tab }
import ../test_helpers/beds { cottage_answer }
import ../test_helpers/shown { pods_in }
import ../test_helpers/steps { fill_all }

with test_tabs

test "the crossing bench shows every offspring that's possible" {
  tab = open_tab("/")
  tab.click("How to play")
  expect pods_in(tab, ".offspring") == "Pp pp"
  tab.click("Right parent strong P, weak p")
  expect pods_in(tab, ".offspring") == "PP Pp pp"
  tab.click("Left parent weak p, weak p")
  tab.click("Right parent strong P, strong P")
  expect pods_in(tab, ".offspring") == "Pp"
}

test "the primer stays until a first bed is solved" {
  tab = open_tab("/")
  expect tab.count(css(".primer")) == 1
  fill_all(tab, cottage_answer)
  tab.click("Sow another")
  expect tab.count(css(".primer")) == 0
}

test "the help explains trials, with a sample of pencil and their key" {
  tab = open_tab("/")
  tab.click("How to play")
  for words in ["Drop it", "Keep it", "Rule it out", "Show me", "forced"] {
    expect tab.has_text(css(".help"), words)
  }

  expect tab.texts(css(".help .pencil")) == ["p"]
  tab.click("Keys")
  expect tab.has_text(css(".help details"), "what if?")
}

test "the help mentions Fill the rest" {
  tab = open_tab("/")
  tab.click("How to play")
  expect tab.has_text(css(".help"), "“Fill the rest” button")
}

// Tests of the page as a whole. page_tests has the rest, by subject.
import test_tabs { open_tab }
import ./test_helpers/beds { window_1 }
import ./test_helpers/shown { pairs_of, text_of }
import ./test_helpers/steps { fill_rest, select }

with test_tabs

test "the first moves of window-1 go as README.md says" {
  tab = open_tab(window_1)
  select(tab, "B1")
  tab.press("2")
  expect pairs_of(tab, "A1") == "pp T?" and pairs_of(tab, "B1") == "Pp T?"

  select(tab, "A2")
  expect text_of(tab, ".counts button") == "Fill the rest"
  fill_rest(tab, "A2 to B2 holds 4 weak height copies")
  expect pairs_of(tab, "A2") == "?? tt"

  select(tab, "B1")
  tab.press("7")
  expect pairs_of(tab, "B1") == "Pp Tt" and text_of(tab, ".blooms") == "1 of 6 in bloom"
}

test "clicking and typing at random never breaks the page" {
  set_time_limit(5m)
  tab = open_tab(window_1)
  tab.run_random_steps(200)
}

// A test of the page as a whole. page_tests has the rest, by subject.
import test_tabs { open_tab }
import ./test_helpers/beds { window_1 }

with test_tabs

test "clicking and typing at random never breaks the page" {
  set_time_limit(5m)
  tab = open_tab(window_1)
  tab.run_random_steps(200)
}

// The page as a whole. page_tests/ has the tests of each of its parts.
import test_tabs
import ./test_helpers/steps { open_page }

with test_tabs

test "random clicks and keys don't break the page" {
  set_time_limit(180s)
  open_page().run_random_steps(30)
}

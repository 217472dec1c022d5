// The page as a whole.
import test_tabs
import ./helpers/player { start_run }

with test_tabs

test "clicking about at random breaks nothing" {
  set_time_limit(5m)
  tab = start_run(:goat_track)
  tab.run_random_steps(40)
}

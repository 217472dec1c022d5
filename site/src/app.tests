// The page as a whole.
import test_tabs { wait }
import ./helpers/expected { expect_held_figures }
import ./helpers/player { open_game, start_run, take_hold, wait_for_picnic }
import ./helpers/readings { ribbons_won }

with test_tabs

test "README.md's example ends as it says" {
  set_time_limit(5m)
  tab = open_game()
  tab.click("The Millstream")
  take_hold(tab, :space)
  tab.click("Drop the orange")
  wait(55s)
  wait_for_picnic(tab)
  expect_held_figures(tab)
  expect ribbons_won(tab) == ["Still chilled"]
}

test "clicking about at random breaks nothing" {
  set_time_limit(5m)
  tab = start_run(:goat_track)
  tab.run_random_steps(40)
}

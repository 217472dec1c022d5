// The finish's list of the blows from each hazard.
import test_tabs { css, wait }
import ./helpers/expected {
  expect_blows_to_add_up, expect_held_figures, expect_to_reach, held_through_the_rapids,
}
import ./helpers/player { open_game, play_trail, start_run, wait_for_picnic }
import ./helpers/readings { blows_at }

with test_tabs

test "a hazard opens to list its blows, and they add up to the cutaway's bruises" {
  set_time_limit(5m)
  tab = open_game()
  play_trail(tab, :millstream, held_by: :space)
  expect_held_figures(tab)
  expect blows_at(tab, "The Rapids") == held_through_the_rapids
  expect_blows_to_add_up(tab)

  // The keyboard opens and closes one too.
  opener = css(".encounters > li:first-child .opener")
  tab.focus(opener)
  tab.press("space")
  expect tab.attribute(opener, "aria-expanded") == "true"
  expect tab.texts(css(".blows th"))
    == ["Side", "Layers, from the peel out", "Protection", "Force", "Bruise"]
  tab.press("enter")
  expect tab.attribute(opener, "aria-expanded") == "false" and tab.count(css(".blows")) == 0
}

test "a bare orange's blows are all listed, and can be reached in any window" {
  set_time_limit(5m)
  tab = open_game()
  play_trail(tab, :goat_track)
  expect blows_at(tab, "The Cornice") == ["7 | bare peel | 5 | 21 | 16"]
  expect blows_at(tab, "The Scree") == [4, 8, 5, 7].map(side => "{side} | bare peel | 5 | 20 | 15")
  expect_blows_to_add_up(tab)

  // Beside the blows, there's a button for each of the five hazards, and one for the home stretch.
  expect_to_reach(tab, ".blows tbody tr, .retry, .report > button", (1 + 1 + 4 + 5 + 4) + 5 + 1)
}

test "a hazard whose every rock was hopped says so, closed or open" {
  set_time_limit(5m)
  tab = start_run(:north_face)

  // A search found these tenths of a second of letting go and holding, in turn, to clear the Teeth.
  for at, tenths in [185, 2, 4, 2, 2, 1, 5, 2, 2, 2, 350] {
    if at % 2 == 1 { tab.key_down("space") } else if at > 0 { tab.key_up("space") }
    wait(100ms * tenths)
  }

  wait_for_picnic(tab)
  expect tab.texts(css(".opener"))[2] == "The Teeth Cleared"
  expect blows_at(tab, "The Teeth").is_empty()
}

import test_tabs { BrowserTab, wait }
import ./helpers/expected { expect_held_finish, expect_practice_finish }
import ./helpers/player { open_game, start_run, wait_for_picnic }
import ./helpers/readings { is_muted, standing }
import ./helpers/screens { Screen, go_to, screen_of }

with test_tabs

table screen_after(screen: Screen, key: Str) -> Screen {
  :run   | "p" or "escape"               => :pause
  :pause | "p" or "escape" or "r" or "b" => :run
  :guide | "escape"                      => :title
  _      | _                             => screen
}

test "a shortcut does its one job on every screen, however long it's held, and not with Ctrl" {
  set_time_limit(5m)
  screen = each(Screen.title, Screen.guide, Screen.run, Screen.pause)
  tab = open_game()
  for key in ["p", "escape", "r", "b", "u", "m"] {
    // A run is left far enough along to tell it from a new one.
    tab.reload()
    go_to(tab, screen, run_time: 500ms)
    was_muted = is_muted(tab)
    if key != "escape" { tab.press("ctrl+{key}") }
    expect (screen_of(tab), is_muted(tab)) == (screen, was_muted)

    tab.key_down(key)
    for _ in 0..3 {
      expect screen_of(tab) == screen_after(screen, key)
      expect (is_muted(tab) != was_muted) == (key == "m")
      tab.key_repeat(key)
    }

    tab.key_up(key)
    if screen is :run | :pause { expect tab.is_visible("In 50 m") == (key is "r" | "b") }
  }
}

fn slip_and_pause() -> BrowserTab {
  tab = start_run(:millstream, held_by: :space)
  wait(28s)
  tab.press("b")
  tab.key_up("space")
  tab.press("p")
  tab
}

test "a key that goes down in the pause holds the orange after an undo" {
  set_time_limit(5m)
  tab = slip_and_pause()
  tab.key_down(each("space", "down"))
  tab.press("u")
  expect tab.is_visible("Get ready…") and tab.is_visible("Rolling")
  expect_held_finish(tab)
}

test "Space that goes down and comes up in the pause carries on, and doesn't hold" {
  set_time_limit(5m)
  tab = slip_and_pause()
  tab.press("space")
  expect not tab.is_visible("Carry on") and tab.is_visible("Bouncing")
}

test "Space that goes down at the finish holds the orange after B, and then presses nothing" {
  set_time_limit(5m)
  tab = start_run(:millstream, held_by: :space)
  wait(60s)
  wait_for_picnic(tab, within: 70s)
  tab.key_up("space")
  tab.key_down("space")
  tab.press("b")
  expect standing(tab) == "The picnic, 74%, 7, Practice"
  expect tab.is_visible("Get ready…") and tab.is_visible("Rolling")
  wait_for_picnic(tab, within: 70s)
  tab.focus("Roll again")
  tab.key_repeat("space")
  tab.key_up("space")
  expect tab.is_visible("74% fresh, in 67 mm of coat")
  expect tab.is_visible("The Millstream, in 65.2 seconds")
  expect_practice_finish(tab)
}

// The shortcuts. The keys that hold the orange are in hold.tests.
import test_tabs { css }
import ./helpers/player { open_game, play_trail }
import ./helpers/readings { is_muted, ribbons_marked_new, standing }
import ./helpers/screens { Screen, go_to, screen_of }

with test_tabs

table screen_after(screen: Screen, key: Str) -> Screen {
  :run   | "p" or "escape"               => :pause
  :pause | "p" or "escape" or "r" or "b" => :run
  :guide | "escape"                      => :title
  _      | _                             => screen
}

test "a shortcut does its one job on every screen, however long it's held, and not with Ctrl" {
  set_time_limit(5m)
  screen = each(Screen.title, Screen.guide, Screen.run, Screen.pause)
  tab = open_game()
  for key in ["p", "escape", "r", "b", "u", "m"] {
    // A run is left far enough along to tell it from a new one.
    tab.reload()
    go_to(tab, screen, run_time: 500ms)
    was_muted = is_muted(tab)
    if key != "escape" { tab.press("ctrl+{key}") }
    expect (screen_of(tab), is_muted(tab)) == (screen, was_muted)

    tab.key_down(key)
    for _ in 0..3 {
      expect screen_of(tab) == screen_after(screen, key)
      expect (is_muted(tab) != was_muted) == (key == "m")
      tab.key_repeat(key)
    }

    tab.key_up(key)
    if screen is :run | :pause { expect tab.is_visible("In 50 m") == (key is "r" | "b") }
  }
}

test "the finish stays up through P, Escape, U, M and leaving the tab, and R drops a new orange" {
  set_time_limit(5m)
  tab = open_game()
  play_trail(tab, :millstream, held_by: :space)
  for step in ["p", "escape", "u", "leave", "m"] {
    if step == "leave" {
      tab.hide()
      tab.show()
    } else {
      tab.press(step)
    }

    expect screen_of(tab) == :finish and ribbons_marked_new(tab) == ["Still chilled"]
    expect is_muted(tab) == (step == "m")
  }

  tab.press("r")
  expect standing(tab) == "The Icefall, 100%, 1" and not tab.is_visible("Get ready…")
  expect tab.attribute(css("[aria-label=Mute]"), "aria-pressed") == "true"
}

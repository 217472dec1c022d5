// The shortcuts. The keys that hold the orange are in hold.tests.
import test_tabs
import ./helpers/player { open_game }
import ./helpers/readings { is_muted }
import ./helpers/screens { Screen, go_to, screen_of }

with test_tabs

table screen_after(screen: Screen, key: Str) -> Screen {
  :run   | "p" or "escape"               => :pause
  :pause | "p" or "escape" or "r" or "b" => :run
  :guide | "escape"                      => :title
  _      | _                             => screen
}

test "a shortcut does its one job on every screen, however long it's held, and not with Ctrl" {
  set_time_limit(5m)
  screen = each(Screen.title, Screen.guide, Screen.run, Screen.pause)
  tab = open_game()
  for key in ["p", "escape", "r", "b", "u", "m"] {
    // A run is left far enough along to tell it from a new one.
    tab.reload()
    go_to(tab, screen, run_time: 500ms)
    was_muted = is_muted(tab)
    if key != "escape" { tab.press("ctrl+{key}") }
    expect (screen_of(tab), is_muted(tab)) == (screen, was_muted)

    tab.key_down(key)
    for _ in 0..3 {
      expect screen_of(tab) == screen_after(screen, key)
      expect (is_muted(tab) != was_muted) == (key == "m")
      tab.key_repeat(key)
    }

    tab.key_up(key)
    if screen is :run | :pause { expect tab.is_visible("In 50 m") == (key is "r" | "b") }
  }
}

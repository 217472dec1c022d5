import test_tabs { BrowserTab, css, open_tab, wait }

with test_tabs

type Screen = title | guide | rolling | paused

// Loads the page afresh. A run is left far enough along to tell it from a new one.
fn go_to(tab: BrowserTab, screen: Screen) {
  tab.reload()
  if screen == :guide { tab.click("How to play") }
  if screen is :title | :guide { return }

  tab.click("Drop the orange")
  wait(500ms)
  if screen == :paused { tab.click("Pause") }
}

fn screen_of(tab: BrowserTab) -> Screen {
  if tab.is_visible("Got it") { return :guide }
  if tab.is_visible("Carry on") { return :paused }
  if tab.count(css(".hud")) == 1 { :rolling } else { :title }
}

table screen_after(screen: Screen, key: Str) -> Screen {
  :rolling | "p" or "escape"               => :paused
  :paused  | "p" or "escape" or "r" or "b" => :rolling
  :guide   | "escape"                      => :title
  _        | _                             => screen
}

fn is_muted(tab: BrowserTab) -> Bool { tab.stored(:local, "muted") == "true" }

test "a shortcut does its one job on every screen, however long it's held, and not with Ctrl" {
  set_time_limit(5m)
  screen = each(Screen.all)
  tab = open_tab("/")
  tab.set_frame_rate(10)
  for key in ["p", "escape", "r", "b", "u", "m"] {
    go_to(tab, screen)
    was_muted = is_muted(tab)
    if key != "escape" { tab.press("ctrl+{key}") }
    expect (screen_of(tab), is_muted(tab)) == (screen, was_muted)

    tab.key_down(key)
    for _ in 0..3 {
      expect screen_of(tab) == screen_after(screen, key)
      expect (is_muted(tab) != was_muted) == (key == "m")
      tab.key_repeat(key)
    }

    tab.key_up(key)
    if screen is :rolling | :paused { expect tab.is_visible("In 50 m") == (key is "r" | "b") }
  }
}

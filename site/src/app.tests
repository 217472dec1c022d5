import test_tabs { BrowserTab, css, open_tab, wait }

with test_tabs

pub fn start_rolling() -> BrowserTab {
  tab = open_tab("/")
  tab.set_frame_rate(10)
  tab.click("Drop the orange")
  tab
}

test "the orange rolls while a key is held, and bounces once it's let go" {
  tab = start_rolling()
  expect tab.is_visible("Bouncing")
  key = each("space", "down")
  tab.key_down(key)
  wait(1s)
  expect tab.is_visible("Rolling")
  tab.key_up(key)
  expect tab.is_visible("Bouncing")
}

test "with a key and the mouse both down, letting go of one still holds" {
  tab = start_rolling()
  tab.point_at(css("#stage"), 600.0, 300.0)
  tab.pointer_down()
  tab.key_down("space")
  tab.key_up("space")
  expect tab.is_visible("Rolling")
  tab.pointer_up()
  expect tab.is_visible("Bouncing")
}

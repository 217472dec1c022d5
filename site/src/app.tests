import test_tabs { BrowserTab, css, wait }
import ./helpers/player { Holder, holding_finger, let_go, open_phone, start_run, take_hold }

with test_tabs

test "the orange rolls while a key is held, and bounces once it's let go" {
  tab = start_run(:goat_track)
  expect tab.is_visible("Bouncing")
  key = each("space", "down")
  tab.key_down(key)
  wait(1s)
  expect tab.is_visible("Rolling")
  tab.key_up(key)
  expect tab.is_visible("Bouncing")
}

test "with a key and the mouse both down, letting go of one still holds" {
  tab = start_run(:goat_track)
  tab.point_at(css("#stage"), 600.0, 300.0)
  tab.pointer_down()
  tab.key_down("space")
  tab.key_up("space")
  expect tab.is_visible("Rolling")
  tab.pointer_up()
  expect tab.is_visible("Bouncing")
}

fn distance(tab: BrowserTab) -> List<Text> { tab.texts(css(".forecast small")) }

test "a pause stops the orange, and there's a moment to get ready afterward" {
  set_time_limit(2m)
  tab = start_run(:goat_track)
  wait(2s)
  way = each("p", "escape", "button")
  if way == "button" { tab.click("Pause") } else { tab.press(way) }
  paused_at = distance(tab)
  wait(2s)
  expect tab.is_visible("Carry on") and distance(tab) == paused_at

  if way == "button" { tab.click("Carry on") } else { tab.press(way) }
  tab.key_down("space")
  wait(800ms)
  expect tab.is_visible("Get ready…") and tab.is_visible("Rolling") and distance(tab) == paused_at
  wait(1s)
  expect not tab.is_visible("Get ready…") and distance(tab) != paused_at

  // The Pause button may have the focus back, and Space mustn't press it.
  tab.key_up("space")
  expect tab.is_visible("Bouncing") and not tab.is_visible("Carry on")
}

test "an orange goes on rolling after a pause, if Space was never let go" {
  tab = start_run(:goat_track, held_by: :space)
  tab.press("p")
  tab.press("p")
  wait(2s)
  expect tab.is_visible("Rolling")
}

test "whatever holds the button holds it until it's let go, in a pause or after one" {
  set_time_limit(5m)
  tab = start_run(:goat_track)
  holder = each(Holder.all)
  is_let_go_in_pause = each(true, false)

  // Enter presses "Carry on", and after a Tab it presses "Start over".
  for way_out in ["p", "escape", "enter", "tab enter"] {
    take_hold(tab, holder)

    // A finger that slides still holds.
    if holder == :finger {
      tab.finger_move(css("#stage"), 80.0, 300.0, finger: holding_finger)
    }

    tab.press("p")
    if is_let_go_in_pause { let_go(tab, holder) }
    expect tab.is_visible("Carry on")

    for key in way_out.split(' ') { tab.press(key) }
    expect not tab.is_visible("Carry on")
    if not is_let_go_in_pause {
      expect tab.is_visible("Rolling")
      let_go(tab, holder)
    }

    expect tab.is_visible("Bouncing")
  }
}

test "letting go of Space after clicking Pause leaves the game paused" {
  tab = start_run(:goat_track, held_by: :space)
  tab.click("Pause")
  tab.key_repeat("space")
  tab.key_up("space")
  expect tab.is_visible("Carry on")
}

test "holding Escape down leaves the game paused" {
  tab = start_run(:goat_track)
  tab.key_down("escape")
  tab.key_repeat("escape")
  expect tab.is_visible("Carry on")
}

test "in a pause, R starts over, and Ctrl+P is left to the browser" {
  tab = start_run(:goat_track)
  tab.press("p")
  key = each("r", "ctrl+p")
  tab.press(key)
  expect tab.is_visible("Carry on") == (key == "ctrl+p")
}

test "leaving the tab pauses, and lets go of a key whose release would be missed" {
  tab = start_run(:goat_track)
  tab.key_down("down")
  if each(true, false) { tab.press("p") }
  tab.hide()
  tab.show()
  tab.click("Carry on")
  expect tab.is_visible("Bouncing")
}

test "starting over forgets the bruises, from the keyboard or from a pause" {
  set_time_limit(2m)
  tab = start_run(:goat_track)
  wait(9s)
  expect tab.texts(css(".freshness")) == ["84% fresh"]
  if each(true, false) {
    tab.press("r")
  } else {
    tab.click("Pause")
    tab.click("Start over")
  }

  expect tab.texts(css(".freshness")) == ["100% fresh"] and distance(tab) == ["In 50 m"]
}

test "the sound can be turned off by its button or its key, and stays off" {
  tab = start_run(:goat_track)
  expect tab.attribute(css("[aria-label=Mute]"), "aria-pressed") == "false"
  if each(true, false) { tab.click("Mute") } else { tab.press("m") }
  tab.reload()
  tab.click("Drop the orange")
  expect tab.attribute(css("[aria-label=Mute]"), "aria-pressed") == "true"
}

test "a finger holds the orange, even over the gauge" {
  tab = open_phone()
  tab.tap("Drop the orange")
  tab.finger_down(css("#stage"), 200.0, each(300.0, 650.0))
  expect tab.is_visible("Rolling")
  tab.finger_up()
  expect tab.is_visible("Bouncing")
}

test "the slope shows the orange, and the snow that it gathers" {
  tab = start_run(:goat_track)
  tab.resize(1200, 700)
  tab.key_down("space")
  wait(5s)

  // At this size a unit is a pixel, and the camera keeps the orange 27% of the way across.
  column = List.filled_by(50, row => tab.color_at(css("#stage"), 312.0, 300.0 + F64(row) * 3.0))
  fruit = column.find_where(color => (color.r, color.g, color.b) == (0xff, 0x8c, 0x1a))
    else panic("the orange isn't drawn")
  expect column[fruit - 6..fruit].any(color => (color.r, color.g, color.b) == (0xf6, 0xfb, 0xff))
}

test "clicking about at random breaks nothing" {
  set_time_limit(5m)
  tab = start_run(:goat_track)
  tab.run_random_steps(40)
}

import test_tabs { BrowserTab, css, open_blank_tab, wait }
import ./practice { standing }
import ./undo { expect_held_finish, expect_to_wait_at, hold_to_the_picnic, position }

with test_tabs

const holder = 1
const tapper = 2

fn open_phone() -> BrowserTab {
  tab = open_blank_tab()
  tab.add_touch_screen()
  tab.resize(390, 800)
  tab.visit("/")
  tab.set_frame_rate(10)
  tab
}

fn take_hold(tab: BrowserTab) { tab.finger_down(css("#stage"), 200.0, 400.0, finger: holder) }

fn hold_down_the_millstream(time: Duration) -> BrowserTab {
  tab = open_phone()
  tab.tap("The Millstream")
  tab.tap("Drop the orange")
  take_hold(tab)
  wait(time)
  tab
}

fn touch(tab: BrowserTab, button: Str, finger: Int = tapper) {
  box = tab.bounding_box(button)
  tab.finger_down(button, box.width / 2.0, box.height / 2.0, finger: finger)
}

fn tap(tab: BrowserTab, button: Str) {
  touch(tab, button)
  tab.finger_up(finger: tapper)
}

fn is_muted(tab: BrowserTab) -> Bool { tab.stored(:local, "muted") == "true" }

test "a second finger undoes a slip, whichever finger lifts first" {
  set_time_limit(5m)
  tab = hold_down_the_millstream(55s)
  before = position(tab)
  tab.finger_up(finger: holder)
  tab.tap("Go back")
  take_hold(tab)
  touch(tab, "Undo")
  lets_go = each(true, false)
  if lets_go { tab.finger_up(finger: holder) }
  tab.finger_up(finger: tapper)
  expect standing(tab) == "Harbor Gulls, 77%, 6" and not tab.is_visible("Undo")
  expect_to_wait_at(tab, before)
  expect tab.is_visible("Bouncing") == lets_go
  if lets_go { take_hold(tab) }
  expect_held_finish(tab)
}

test "a second finger presses the buttons of a run, a pause and the finish, and the hold lasts" {
  set_time_limit(5m)
  tab = hold_down_the_millstream(8s)
  tap(tab, "Mute")
  expect is_muted(tab)
  tap(tab, "Mute")
  expect not is_muted(tab)
  tap(tab, "Pause")
  tap(tab, "Carry on")
  expect not tab.is_visible("Carry on") and tab.is_visible("Rolling")

  wait(1s + 20s)
  tap(tab, "Go back")
  expect standing(tab) == "The Hedge, 89%, 4, Practice"
  tap(tab, "Pause")
  tap(tab, css("dialog button", text: "Undo"))
  hold_to_the_picnic(tab)
  expect tab.is_visible("74% fresh, in 67 mm of coat")
  expect tab.is_visible("The Millstream, in 65.2 seconds")
  expect tab.texts(css(".ribbons li:has(.new) strong")) == ["Still chilled"]
  expect tab.stored(:local, "logbook")?.contains("chilled") == true

  tab.scroll_by(css(".backdrop"), 0.0, 2000.0)
  tap(tab, css(".opener", showing: "The Rapids"))
  wait(1s)
  expect tab.count(css(".blows tbody tr")) == 6
  tap(tab, "Roll again")
  expect standing(tab) == "The Icefall, 100%, 1" and tab.is_visible("Rolling")
}

test "sliding off Pause or onto it presses nothing, and a lone finger presses just once" {
  set_time_limit(2m)
  tab = hold_down_the_millstream(8s)
  touch(tab, "Pause")
  tab.finger_move("Pause", 24.0, 200.0, finger: tapper)
  tab.finger_up(finger: tapper)
  expect tab.is_visible("Rolling") and not tab.is_visible("Carry on")

  tab.finger_move("Pause", 24.0, 24.0, finger: holder)
  tab.finger_up(finger: holder)
  expect tab.is_visible("Bouncing") and not tab.is_visible("Carry on")

  tab.tap("Mute")
  tab.tap("Pause")
  wait(1s)
  expect is_muted(tab) and tab.is_visible("Carry on")
}

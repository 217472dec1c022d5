// What a player does with the page, for every page test.
import test_tabs { BrowserTab, becomes_true, css, open_blank_tab, open_tab, wait }
import ../rules/trails { Trail }

pub fn open_phone() -> BrowserTab {
  tab = open_blank_tab()
  tab.add_touch_screen()
  tab.resize(390, 800)
  tab.visit("/")
  tab.set_frame_rate(10)
  tab
}

pub fn start_rolling() -> BrowserTab {
  tab = open_tab("/")
  tab.set_frame_rate(10)
  tab.click("Drop the orange")
  tab
}

pub fn hold_down_the_millstream(time: Duration) -> BrowserTab {
  tab = open_tab("/")
  tab.set_frame_rate(10)
  tab.click("The Millstream")
  tab.click("Drop the orange")
  tab.key_down("space")
  wait(time)
  tab
}

// Goes from the title to the finish, with the button held all the way or never.
pub fn run_down(tab: BrowserTab, trail: Trail, is_held: Bool) {
  tab.set_frame_rate(10)
  tab.click(trail.title)
  tab.click("Drop the orange")
  if is_held { tab.key_down("space") }
  wait(55s)
  wait_for_picnic(tab)
  if is_held { tab.key_up("space") }
}

pub fn wait_for_picnic(tab: BrowserTab) {
  expect becomes_true(40s, () => tab.is_visible("Roll again"))
}

pub fn hold_to_the_picnic(tab: BrowserTab) {
  expect becomes_true(70s, () => tab.is_visible("Roll again"))
}

// Plays on to the finish as the hints say. It looks at them, and calls `watch`, at each `interval`.
pub fn follow_hints(tab: BrowserTab, interval: Duration, watch: fn()) {
  var is_down = false
  while tab.count(css(".finish")) == 0 {
    should_hold = not tab.texts(css(".hint")).any(hint => hint.contains("Let go"))
    if should_hold and not is_down { tab.key_down("space") }
    if is_down and not should_hold { tab.key_up("space") }
    is_down = should_hold
    watch()
    wait(interval)
  }
}

pub type Holder = space | down | mouse | finger

pub fn let_go(tab: BrowserTab, holder: Holder) {
  match holder {
    :space | :down => tab.key_up(holder.name)
    :mouse => tab.pointer_up()
    :finger => tab.finger_up()
  }
}

pub const tapper = 2

pub fn touch(tab: BrowserTab, button: Str, finger: Int = tapper) {
  box = tab.bounding_box(button)
  tab.finger_down(button, box.width / 2.0, box.height / 2.0, finger: finger)
}

pub fn tap(tab: BrowserTab, button: Str) {
  touch(tab, button)
  tab.finger_up(finger: tapper)
}

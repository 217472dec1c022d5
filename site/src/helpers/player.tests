// What a player does with the page, for every page test.
import test_tabs { BrowserTab, becomes_true, css, open_blank_tab, open_tab, wait }
import ../rules/trails { Trail }

// Every frame has to be run, so a low rate keeps a whole trail quick.
const frames_a_second = 10

pub fn open_game() -> BrowserTab {
  tab = open_tab("/")
  tab.set_frame_rate(frames_a_second)
  tab
}

pub fn open_phone() -> BrowserTab {
  tab = open_blank_tab()
  tab.add_touch_screen()
  tab.resize(390, 800)
  tab.visit("/")
  tab.set_frame_rate(frames_a_second)
  tab
}

pub const holding_finger = 1
pub const tapping_finger = 2

pub type Holder = space | down | mouse | finger

// A press goes near the window's left edge, where the title leaves the slope bare too.
pub fn take_hold(tab: BrowserTab, holder: Holder) {
  match holder {
    :space | :down => tab.key_down(holder.name)
    :mouse => {
      tab.point_at(css("#stage"), 40.0, 300.0)
      tab.pointer_down()
    }
    :finger => tab.finger_down(css("#stage"), 40.0, 300.0, finger: holding_finger)
  }
}

pub fn let_go(tab: BrowserTab, holder: Holder) {
  match holder {
    :space | :down => tab.key_up(holder.name)
    :mouse => tab.pointer_up()
    :finger => tab.finger_up(finger: holding_finger)
  }
}

pub fn touch(tab: BrowserTab, button: Str, finger: Int = tapping_finger) {
  box = tab.bounding_box(button)
  tab.finger_down(button, box.width / 2.0, box.height / 2.0, finger: finger)
}

// Unlike `tab.tap`, this leaves the holding finger where it is.
pub fn tap(tab: BrowserTab, button: Str) {
  touch(tab, button)
  tab.finger_up(finger: tapping_finger)
}

// Goes from the title to a run. A hold begins at the very moment of the drop.
pub fn drop_orange(tab: BrowserTab, trail: Trail, held_by: Holder? = none) {
  for button in [trail.title, "Drop the orange"] {
    if held_by == some(Holder.finger) { tab.tap(button) } else { tab.click(button) }
  }

  if held_by is some(holder) { take_hold(tab, holder) }
}

// Drops the orange in a new tab, which is on a phone if a finger is to hold it.
pub fn start_run(trail: Trail, held_by: Holder? = none) -> BrowserTab {
  tab = if held_by == some(Holder.finger) { open_phone() } else { open_game() }
  drop_orange(tab, trail, held_by: held_by)
  tab
}

pub fn wait_for_picnic(tab: BrowserTab, within: Duration = 40s) {
  expect becomes_true(within, () => tab.is_visible("Roll again"))
}

// Goes from the title to the finish, and lets go there.
pub fn play_trail(tab: BrowserTab, trail: Trail, held_by: Holder? = none) {
  drop_orange(tab, trail, held_by: held_by)

  // No trail is quicker than this, and a plain wait costs less than looking at every frame.
  wait(55s)
  wait_for_picnic(tab)
  if held_by is some(holder) { let_go(tab, holder) }
}

// Holds Space down the Millstream, with nothing saved, until the orange is coasting past the line.
pub fn coast_past_the_line() -> BrowserTab {
  tab = start_run(:millstream, held_by: :space)
  wait(64s)
  expect becomes_true(5s, () => tab.stored(:local, "logbook") is not none)
  expect not tab.is_visible("Roll again")
  tab
}

// Plays on to the finish as the hints say. It looks at them, and calls `watch`, at each `interval`.
pub fn follow_hints(tab: BrowserTab, interval: Duration, watch: fn()) {
  var is_down = false
  while tab.count(css(".finish")) == 0 {
    should_hold = not tab.texts(css(".hint")).any(hint => hint.contains("Let go"))
    if should_hold and not is_down { tab.key_down("space") }
    if is_down and not should_hold { tab.key_up("space") }
    is_down = should_hold
    watch()
    wait(interval)
  }
}

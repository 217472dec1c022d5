// Taps on buttons, with one finger or two.
import test_tabs { BoundingBox, BrowserTab, css, wait }
import ./helpers/expected { expect_held_figures, expect_held_finish, expect_to_wait_at }
import ./helpers/player {
  holding_finger, let_go, open_phone, start_run, take_hold, tap, tapping_finger, touch,
  wait_for_picnic,
}
import ./helpers/readings { is_muted, position, records, standing }
import ./helpers/screens { Screen, go_to }

with test_tabs

test "a second finger undoes a slip, whichever finger lifts first" {
  set_time_limit(5m)
  tab = start_run(:millstream, held_by: :finger)
  wait(55s)
  before = position(tab)
  let_go(tab, :finger)
  tab.tap("Go back")
  take_hold(tab, :finger)
  touch(tab, "Undo")
  lets_go = each(true, false)
  if lets_go { let_go(tab, :finger) }
  tab.finger_up(finger: tapping_finger)
  expect standing(tab) == "Harbor Gulls, 77%, 6" and not tab.is_visible("Undo")
  expect_to_wait_at(tab, before)
  expect tab.is_visible("Bouncing") == lets_go
  if lets_go { take_hold(tab, :finger) }
  expect_held_finish(tab)
}

test "a second finger presses the buttons of a run, a pause and the finish, and the hold lasts" {
  set_time_limit(5m)
  tab = start_run(:millstream, held_by: :finger)
  wait(8s)
  tap(tab, "Mute")
  expect is_muted(tab)
  tap(tab, "Mute")
  expect not is_muted(tab)
  tap(tab, "Pause")
  tap(tab, "Carry on")
  expect not tab.is_visible("Carry on") and tab.is_visible("Rolling")

  wait(1s + 20s)
  tap(tab, "Go back")
  expect standing(tab) == "The Hedge, 89%, 4, Practice"
  tap(tab, "Pause")
  tap(tab, css("dialog button", text: "Undo"))
  wait_for_picnic(tab, within: 70s)
  expect_held_figures(tab)
  expect tab.texts(css(".ribbons li:has(.new) strong")) == ["Still chilled"]
  expect tab.stored(:local, "logbook")?.contains("chilled") == true

  tab.scroll_by(css(".backdrop"), 0.0, 2000.0)
  tap(tab, css(".opener", showing: "The Rapids"))
  wait(1s)
  expect tab.count(css(".blows tbody tr")) == 6
  tap(tab, "Roll again")
  expect standing(tab) == "The Icefall, 100%, 1" and tab.is_visible("Rolling")
}

test "a second finger tries parts of the trail again from the finish, while the first holds on" {
  set_time_limit(5m)
  tab = start_run(:millstream, held_by: :finger)
  for (button, expected) in [
    ("Try again: The Rapids", "The Rapids, 100%, 3, Practice"),
    ("Try the home stretch", "The picnic, 74%, 7, Practice"),
  ] {
    wait_for_picnic(tab, within: 70s)
    expect_held_figures(tab)
    expect tab.is_visible("Practice: nothing is saved.") == (button == "Try the home stretch")
    wait(1s)
    tab.scroll_by(css(".backdrop"), 0.0, 2000.0)
    tap(tab, button)
    expect standing(tab) == expected and tab.is_visible("Rolling") and not tab.is_visible("Undo")
  }

  wait_for_picnic(tab)
  tap(tab, "Choose a trail")
  expect tab.is_checked("The Millstream") and records(tab) == ["", "74%, Still chilled", ""]
  title = tab.screen()
  let_go(tab, :finger)
  expect tab.screen() == title
}

test "sliding off Pause or onto it presses nothing, and a lone finger presses just once" {
  set_time_limit(2m)
  tab = start_run(:millstream, held_by: :finger)
  wait(8s)
  touch(tab, "Pause")
  tab.finger_move("Pause", 24.0, 200.0, finger: tapping_finger)
  tab.finger_up(finger: tapping_finger)
  expect tab.is_visible("Rolling") and not tab.is_visible("Carry on")

  tab.finger_move("Pause", 24.0, 24.0, finger: holding_finger)
  tab.finger_up(finger: holding_finger)
  expect tab.is_visible("Bouncing") and not tab.is_visible("Carry on")

  tab.tap("Mute")
  tab.tap("Pause")
  wait(1s)
  expect is_muted(tab) and tab.is_visible("Carry on")
}

// The part of the page that can be touched.
table surface(screen: Screen) -> Str {
  :guide or :pause => "dialog"
  _                => "main"
}

// Somewhere with no button, for another finger to be.
table bare_place(screen: Screen) -> Str {
  :title or :finish => "h1"
  :guide or :pause  => "dialog h2"
  :run              => ".gauge"
}

// Goes to a screen with the sound on. A run has just gone back, so it offers Undo, and is waiting.
fn show_every_button(tab: BrowserTab, screen: Screen) {
  if is_muted(tab) { tab.press("m") }
  go_to(tab, if screen == :pause { :run } else { screen })
  if screen is :run | :pause { tab.press("b") }
  if screen == :pause { tab.press("p") }
}

// What one finger does on a button, and what another does elsewhere.
type Motion =
  | down
  | wobble
  | slide_off
  | up
  | other_down
  | other_wander
  | other_slide_on
  | other_up
  | interrupt

const hits: List<List<Motion>> = [
  [:down, :up],
  [:down, :wobble, :up],
  [:other_down, :down, :up, :other_up],
  [:other_down, :down, :other_up, :up],
  [:down, :other_down, :up, :other_up],
  [:down, :other_down, :other_up, :up],
  [:other_down, :other_wander, :down, :up, :other_up],
  [:down, :other_down, :other_wander, :other_up, :up],
]

const misses: List<List<Motion>> = [
  [:down, :slide_off, :up],
  [:other_down, :down, :slide_off, :up, :other_up],
  [:down, :interrupt],
  [:other_down, :down, :interrupt],
  [:other_down, :other_slide_on, :other_up],
]

fn middle(box: BoundingBox, within: BoundingBox) -> (F64, F64) {
  (box.x - within.x + box.width / 2.0, box.y - within.y + box.height / 2.0)
}

fn perform(tab: BrowserTab, screen: Screen, button: BoundingBox, motions: [Motion]) {
  page = css(surface(screen))
  whole = tab.bounding_box(page)
  (x, y) = middle(button, whole)
  (bare_x, bare_y) = middle(tab.bounding_box(css(bare_place(screen))), whole)
  for motion in motions {
    match motion {
      :down => tab.finger_down(page, x, y, finger: tapping_finger)
      :wobble => tab.finger_move(page, x + 20.0, y, finger: tapping_finger)
      :slide_off => tab.finger_move(page, x - button.width / 2.0 - 5.0, y, finger: tapping_finger)
      :up => tab.finger_up(finger: tapping_finger)
      :other_down => tab.finger_down(page, bare_x, bare_y, finger: holding_finger)
      :other_wander => tab.finger_move(page, bare_x + 40.0, bare_y, finger: holding_finger)
      :other_slide_on => tab.finger_move(page, x, y, finger: holding_finger)
      :other_up => tab.finger_up(finger: holding_finger)
      :interrupt => tab.cancel_touch()
    }
  }
}

fn outcome(tab: BrowserTab) -> (Text, Bool) { (tab.screen(), is_muted(tab)) }

test "on each button, any tap does what one click does, and any other touch does nothing" {
  set_time_limit(10m)
  screen = each(Screen.title, Screen.guide, Screen.run, Screen.pause)
  page = css(surface(screen))
  tab = open_phone()
  show_every_button(tab, screen)
  untouched = outcome(tab)
  for button in tab.bounding_boxes(css("{surface(screen)} :is(button, label)")) {
    for miss in misses {
      perform(tab, screen, button, miss)
      expect outcome(tab) == untouched
    }

    (x, y) = middle(button, tab.bounding_box(page))
    tab.point_at(page, x, y)
    tab.pointer_down()
    tab.pointer_up()
    clicked = outcome(tab)
    for motions in hits {
      show_every_button(tab, screen)
      perform(tab, screen, button, motions)
      expect outcome(tab) == clicked
    }

    show_every_button(tab, screen)
  }
}

// The finish is slow to reach, so this uses a button that leaves it up, and shows a second press.
test "at the finish, any tap opens or closes a hazard once, and any other touch doesn't" {
  set_time_limit(5m)
  tab = open_phone()
  tab.resize(800, 1200)
  show_every_button(tab, :finish)
  opener = css(".opener", showing: "The Cornice")
  var is_open = false
  for motions in hits + misses {
    perform(tab, :finish, tab.bounding_box(opener), motions)
    if hits.has(motions) { is_open = not is_open }
    expect tab.attribute(opener, "aria-expanded") == "{is_open}"
  }
}

test "a holding finger presses nothing that has come up under it" {
  set_time_limit(2m)
  tab = open_phone()
  show_every_button(tab, :pause)
  stage = tab.bounding_box(css("#stage"))
  buttons = tab.bounding_boxes(css("dialog button")).map(button => middle(button, stage))
  tab.press("p")

  // The last place is outside the pause, where a click would close it.
  for (x, y) in buttons + [(200.0, 700.0)] {
    tab.finger_down(css("#stage"), x, y)
    tab.press("p")
    tab.finger_up()
    expect tab.is_visible("Carry on")
    tab.press("p")
  }
}

test "two fingers on buttons each press their own, in either order" {
  set_time_limit(2m)
  tab = open_phone()
  show_every_button(tab, :run)
  other = each("Mute", "Pause")
  touch(tab, "Mute", finger: 1)
  touch(tab, other, finger: 2)
  for finger in each([1, 2], [2, 1]) { tab.finger_up(finger: finger) }
  expect is_muted(tab) == (other == "Pause") and tab.is_visible("Carry on") == (other == "Pause")
}

test "a finger that strays on a button doesn't keep another from taking hold" {
  set_time_limit(2m)
  tab = open_phone()
  show_every_button(tab, :run)
  touch(tab, "Mute")
  tab.finger_move("Mute", 44.0, 24.0, finger: tapping_finger)
  take_hold(tab, :finger)
  expect tab.is_visible("Rolling")
}

test "a finger that scrolls the finish by a button doesn't press it" {
  set_time_limit(5m)
  tab = open_phone()
  show_every_button(tab, :finish)
  tab.scroll_by(css(".backdrop"), 0.0, 2000.0)
  opener = css(".opener", showing: "The Cornice")
  before = tab.bounding_box(opener)
  tab.finger_down(opener, 100.0, 5.0)
  tab.finger_move(opener, 100.0, 35.0)
  tab.finger_up()
  expect tab.bounding_box(opener).y > before.y and tab.count(css(".blows")) == 0
}

// Undoing a slip of "Go back".
import test_tabs { BrowserTab, becomes_true, css, wait }
import ./helpers/expected { expect_held_finish, expect_practice_finish, expect_to_wait_at }
import ./helpers/player {
  coast_past_the_line, drop_orange, open_game, open_phone, start_run, wait_for_picnic,
}
import ./helpers/readings {
  all_blows, is_inside, position, records, ribbons_marked_new, stage_color, standing,
}

with test_tabs

fn is_offered(tab: BrowserTab) -> Bool { tab.count(css(".practice button", text: "Undo")) == 1 }

// There's no button, here or in the pause, and U does nothing in either.
fn expect_no_offer(tab: BrowserTab) {
  (before, is_waiting) = (position(tab), tab.is_visible("Get ready…"))
  tab.press("u")
  expect not is_offered(tab) and tab.is_visible("Get ready…") == is_waiting
  tab.press("p")
  tab.press("u")
  expect tab.is_visible("Carry on") and not tab.is_visible("Undo") and position(tab) == before
  tab.press("p")
}

test "U undoes a slip of B, once, and the run wins its ribbon" {
  set_time_limit(5m)
  tab = start_run(:millstream, held_by: :space)
  wait(55s)
  before = position(tab)
  tab.press("b")
  expect standing(tab) == "Harbor Gulls, 77%, 6, Practice" and position(tab) != before
  expect is_offered(tab)

  tab.press("u")
  expect standing(tab) == "Harbor Gulls, 77%, 6" and not is_offered(tab)
  expect_to_wait_at(tab, before)

  // A second U doesn't even prolong the wait.
  tab.press("u")
  expect position(tab) == before
  wait(400ms)
  expect not tab.is_visible("Get ready…") and tab.is_visible("Rolling")
  expect_held_finish(tab)
}

test "one U takes back four presses of B, which reached the summit" {
  set_time_limit(5m)
  tab = start_run(:millstream, held_by: :space)
  wait(28s)
  for _ in 0..4 { tab.press("b") }
  expect standing(tab) == "The Icefall, 100%, 1" and is_offered(tab)
  tab.press("u")
  expect standing(tab) == "The Hedge, 89%, 4"
  expect_held_finish(tab)
}

test "the button forgets the bounces since the slip, and pressing it isn't a hold" {
  set_time_limit(5m)
  tab = start_run(:millstream, held_by: :space)
  wait(26s)
  before = position(tab)
  tab.press("b")
  expect standing(tab) == "The Rapids, 100%, 3, Practice"
  coat = tab.name_of(css(".section"))
  tab.key_up("space")
  wait(1s + 2s)
  expect tab.name_of(css(".section")) != coat

  tab.point_at("Undo", 20.0, 20.0)
  tab.pointer_down()
  expect tab.is_visible("Bouncing")
  tab.pointer_up()
  expect tab.is_visible("Bouncing") and standing(tab) == "The Hedge, 89%, 4"
  expect_to_wait_at(tab, before)
  tab.key_down("space")
  expect_held_finish(tab)
}

// The Hedge's mark is at 24.7 seconds, and the orange waits there for one.
test "the offer ends 3 seconds from the mark, and the run is then practice for good" {
  set_time_limit(5m)
  tab = start_run(:millstream, held_by: :space)
  wait(28s)
  tab.press("b")
  expect standing(tab) == "The Hedge, 89%, 4, Practice"
  wait(1s + 2800ms)
  expect is_offered(tab)
  wait(400ms)
  expect_no_offer(tab)
  wait_for_picnic(tab, within: 70s)
  expect_practice_finish(tab)
  tab.click("Choose a trail")
  expect records(tab) == ["", "", ""]
}

test "going back again renews the offer, a pause keeps it up, and the pause's button takes it" {
  set_time_limit(5m)
  tab = start_run(:millstream, held_by: :space)
  wait(28s)
  before = position(tab)
  for _ in 0..2 {
    tab.press("b")
    expect standing(tab) == "The Hedge, 89%, 4, Practice"
    wait(1s + 2500ms)
    expect is_offered(tab)
  }

  tab.press("p")
  wait(1m)
  tab.click(css("dialog button", text: "Undo"))
  expect not tab.is_visible("Carry on")
  expect_to_wait_at(tab, before)
  expect_held_finish(tab)
}

test "there's no offer after R, or after trying a hazard again from the finish" {
  set_time_limit(5m)
  tab = start_run(:millstream, held_by: :space)
  wait(28s)
  tab.press("b")
  tab.press("r")
  expect standing(tab) == "The Icefall, 100%, 1"
  expect_no_offer(tab)
  wait_for_picnic(tab, within: 70s)
  expect tab.is_visible("74% fresh, in 67 mm of coat")
  expect ribbons_marked_new(tab) == ["Still chilled"]
  tab.click("Try again: The Rapids")
  expect standing(tab) == "The Rapids, 100%, 3, Practice"
  expect_no_offer(tab)
}

test "B brings no offer as the orange coasts past the line, but the next slip does" {
  set_time_limit(5m)
  tab = coast_past_the_line()
  tab.press("b")
  expect_no_offer(tab)
  tab.press("b")
  tab.click("Undo")
  expect standing(tab) == "The picnic, 74%, 7, Practice"
}

test "starting over by its button ends the offer, and so does choosing a trail" {
  set_time_limit(2m)
  tab = start_run(:millstream, held_by: :space)
  wait(8s)
  tab.click("Go back")
  expect is_offered(tab)
  tab.press("p")
  for button in each(["Start over"][..], ["Choose a trail", "Drop the orange"][..]) {
    tab.click(button)
  }

  expect standing(tab) == "The Icefall, 100%, 1"
  expect_no_offer(tab)
}

test "the keyboard can undo by the button or in the pause, and the hold lasts" {
  set_time_limit(2m)
  tab = start_run(:millstream, held_by: :space)
  wait(8s)
  before = position(tab)
  tab.press("b")
  if each(true, false) {
    tab.focus("Undo")
    tab.press("enter")
  } else {
    tab.press("p")
    tab.press("u")
  }

  expect_to_wait_at(tab, before)
  expect tab.is_visible("Rolling") and not tab.is_visible("Carry on")

  // What had the focus is gone, and the keys must still be heard.
  tab.key_up("space")
  expect tab.is_visible("Bouncing")
}

test "a finger can undo, whether or not another is holding the orange" {
  set_time_limit(2m)
  tab = open_phone()
  tab.tap("Drop the orange")
  wait(3s)
  before = position(tab)
  tab.tap("Go back")
  is_holding = each(true, false)
  if is_holding { tab.finger_down(css("#stage"), 200.0, 400.0) }
  tab.finger_down("Undo", 20.0, 20.0, finger: 2)
  expect tab.is_visible("Rolling") == is_holding
  tab.finger_up(finger: 2)
  expect_to_wait_at(tab, before)
  expect tab.is_visible("Rolling") == is_holding
}

test "Undo is wholly in view, as tall as Pause, and covers nothing" {
  set_time_limit(5m)
  tab = start_run(:millstream, held_by: :space)
  wait(26s)
  tab.press("b")
  for (width, height) in [(360, 700), (800, 370), (1280, 800), (640, 320)] {
    tab.resize(width, height)
    expect tab.bounding_box("Undo").height == tab.bounding_box("Pause").height

    // Besides four buttons, there are the freshness, map, Practice, hint, gauge and control.
    boxes = tab.bounding_boxes(css(".hud .paper"))
    expect boxes.size == 10 and tab.is_visible("Get ready…")
    for at, box in boxes {
      expect is_inside(box, width, height) and not boxes[..at].any(other => other.overlaps(box))
    }
  }
}

// Lets go and takes hold by turns, and returns all that the finish says.
fn play_to_the_finish(tab: BrowserTab) -> (Text, List<List<Text>>) {
  for _ in 0..10 {
    wait(1700ms)
    tab.key_up("space")
    wait(1100ms)
    tab.key_down("space")
  }

  wait_for_picnic(tab)
  (tab.texts(css(".finish"))[0], all_blows(tab))
}

test "after an undo, the same presses give the same finish as after a pause" {
  set_time_limit(10m)
  paused = start_run(:millstream, held_by: :space)
  wait(22s)
  for _ in 0..2 { paused.press("p") }
  expected = play_to_the_finish(paused)
  paused.store(:local, "logbook", `{"bests":{}}`)
  paused.close()

  slipped = start_run(:millstream, held_by: :space)
  wait(22s)
  slipped.press("b")
  slipped.key_up("space")
  wait(3s)
  slipped.press("u")
  slipped.key_down("space")
  expect play_to_the_finish(slipped) == expected
}

// How many points on the slope have a rock's lit face, from `left` to `right` in the window.
fn rock_in_view(tab: BrowserTab, left: Int, right: Int) -> Int {
  var points = 0
  for x in left..right by 15 {
    for y in 280..520 by 15 {
      color = tab.color_at(css("#stage"), F64(x), F64(y))
      if (color.r, color.g, color.b) == (0x7f, 0x84, 0x9c) { points += 1 }
    }
  }

  points
}

test "the rocks that were smashed before a slip are smashed again once it's undone" {
  set_time_limit(5m)
  tab = start_run(:goat_track)
  tab.resize(1200, 700)
  tab.key_down("space")
  wait(20s)
  expect becomes_true(15s, () => tab.is_visible("The Scree") and tab.is_visible("Now"))
  wait(1500ms)
  for key in ["b", "b", "u"] { tab.press(key) }
  wait(300ms)

  // At this size, the orange is 324 pixels across the window.
  expect rock_in_view(tab, 0, 300) == 0 and rock_in_view(tab, 350, 650) > 0
}

const peel = (0xff, 0x8c, 0x1a)
const snow = (0xf6, 0xfb, 0xff)
const grass = (0x79, 0xb6, 0x50)

// The colors across the orange and down into the ground, at 1280 by 800. Any but these three are
// none, since the clouds, the sea and the tufts move even while the orange waits.
fn around_the_orange(tab: BrowserTab, top: Int) -> List<(Int, Int, Int)?> {
  var colors = List<(Int, Int, Int)?>()
  for x in [326.0, 346.0, 366.0] {
    for y in top..top + 150 by 3 {
      color = stage_color(tab, x, F64(y))
      colors.push(if [peel, snow, grass].has(color) { color } else { none })
    }
  }

  colors
}

test "an undo draws the orange and the ground where they were, and so does choosing a trail" {
  set_time_limit(5m)
  tab = open_game()
  wait(100ms)
  on_the_balloon = around_the_orange(tab, 250)
  drop_orange(tab, :millstream, held_by: :space)
  wait(28s)
  for _ in 0..2 { tab.press("p") }
  wait(100ms)
  (before, on_the_slope) = (position(tab), around_the_orange(tab, 380))
  expect on_the_balloon.has(peel) and on_the_slope.has(peel) and on_the_slope.has(grass)
  expect tab.texts(css(".forecast > *"))[..2] == ["In 46 m", "The Hedge"]
  expect tab.name_of(css(".section")) == "Protection on each side: 19, 17, 8, 20, 15, 6, 19, 15"

  tab.press("b")
  wait(2500ms)
  expect around_the_orange(tab, 380) != on_the_slope
  tab.press("u")
  expect_to_wait_at(tab, before)
  expect around_the_orange(tab, 380) == on_the_slope

  tab.click("Pause")
  tab.click("Choose a trail")
  wait(100ms)
  expect around_the_orange(tab, 250) == on_the_balloon
}

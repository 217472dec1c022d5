import test_tabs { BrowserTab, becomes_true, css, wait }
import ./app { start_rolling }
import ./finish {
  all_blows, blows_at, held_through_the_rapids, records, ribbons_marked_new, ribbons_won,
  wait_for_picnic,
}
import ./practice { hold_down_the_millstream, standing }

with test_tabs

// Where the orange is on the map, and everything that the gauge says.
fn position(tab: BrowserTab) -> List<Text> {
  place = tab.attribute(css(".you"), "style") else panic("the orange isn't on the map")
  [place, tab.name_of(css(".section")), standing(tab)] + tab.texts(css(".forecast > *"))
}

fn expect_to_wait_at(tab: BrowserTab, expected: [Text]) {
  wait(800ms)
  expect tab.is_visible("Get ready…") and position(tab) == expected
}

// Holds on to the finish that the Millstream has with no slip, and finds it saved.
fn expect_held_finish(tab: BrowserTab) {
  expect becomes_true(70s, () => tab.is_visible("Roll again"))
  expect tab.is_visible("74% fresh, in 67 mm of coat")
  expect tab.is_visible("The Millstream, in 65.2 seconds")
  expect blows_at(tab, "The Rapids") == held_through_the_rapids
  expect ribbons_won(tab) == ["Still chilled"] and ribbons_marked_new(tab) == ["Still chilled"]
  tab.click("Choose a trail")
  expect records(tab) == ["", "74%, Still chilled", ""]
  tab.reload()
  expect records(tab) == ["", "74%, Still chilled", ""]
}

test "U undoes a slip of B, once, and the run wins its ribbon" {
  set_time_limit(5m)
  tab = hold_down_the_millstream(55s)
  before = position(tab)
  tab.press("b")
  expect standing(tab) == "Harbor Gulls, 77%, 6, Practice" and position(tab) != before

  tab.press("u")
  expect standing(tab) == "Harbor Gulls, 77%, 6"
  expect_to_wait_at(tab, before)

  // A second U doesn't even prolong the wait.
  tab.press("u")
  expect position(tab) == before
  wait(400ms)
  expect not tab.is_visible("Get ready…") and tab.is_visible("Rolling")
  expect_held_finish(tab)
}

test "one U takes back four presses of B, which reached the summit" {
  set_time_limit(5m)
  tab = hold_down_the_millstream(28s)
  for _ in 0..4 { tab.press("b") }
  expect standing(tab) == "The Icefall, 100%, 1"
  tab.press("u")
  expect standing(tab) == "The Hedge, 89%, 4"
  expect_held_finish(tab)
}

// Lets go and takes hold by turns, and returns all that the finish says.
fn play_to_the_finish(tab: BrowserTab) -> (Text, List<List<Text>>) {
  for _ in 0..10 {
    wait(1700ms)
    tab.key_up("space")
    wait(1100ms)
    tab.key_down("space")
  }

  wait_for_picnic(tab)
  (tab.texts(css(".finish"))[0], all_blows(tab))
}

test "after an undo, the same presses give the same finish as after a pause" {
  set_time_limit(10m)
  paused = hold_down_the_millstream(22s)
  for _ in 0..2 { paused.press("p") }
  expected = play_to_the_finish(paused)
  paused.store(:local, "logbook", `{"bests":{}}`)
  paused.close()

  slipped = hold_down_the_millstream(22s)
  slipped.press("b")
  slipped.key_up("space")
  wait(3s)
  slipped.press("u")
  slipped.key_down("space")
  expect play_to_the_finish(slipped) == expected
}

// How many points on the slope have a rock's lit face, from `left` to `right` in the window.
fn rock_in_view(tab: BrowserTab, left: Int, right: Int) -> Int {
  var points = 0
  for x in left..right by 15 {
    for y in 280..520 by 15 {
      color = tab.color_at(css("#stage"), F64(x), F64(y))
      if (color.r, color.g, color.b) == (0x7f, 0x84, 0x9c) { points += 1 }
    }
  }

  points
}

test "the rocks that were smashed before a slip are smashed again once it's undone" {
  set_time_limit(5m)
  tab = start_rolling()
  tab.resize(1200, 700)
  tab.key_down("space")
  wait(20s)
  expect becomes_true(15s, () => tab.is_visible("The Scree") and tab.is_visible("Now"))
  wait(1500ms)
  for key in ["b", "b", "u"] { tab.press(key) }
  wait(300ms)

  // At this size, the orange is 324 pixels across the window.
  expect rock_in_view(tab, 0, 300) == 0 and rock_in_view(tab, 350, 650) > 0
}

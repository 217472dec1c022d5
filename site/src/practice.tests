// Going back, and the practice run that follows.
import test_tabs { BrowserTab, becomes_true, css, wait }
import ./helpers/expected {
  expect_blows_to_add_up, expect_practice_finish, held_through_the_rapids,
}
import ./helpers/player {
  coast_past_the_line, follow_hints, open_game, play_trail, start_run, wait_for_picnic,
}
import ./helpers/readings {
  all_blows, blows_at, is_above_buttons, is_inside, records, ribbons_marked_new, ribbons_won,
  standing,
}

with test_tabs

// Waits for the next hazard to be passed in practice, and returns what's shown of it.
fn next_pass(tab: BrowserTab) -> Text {
  expect becomes_true(4s, () => tab.count(css(".pass")) == 0)
  expect becomes_true(20s, () => tab.count(css(".pass")) == 1)
  tab.texts(css(".pass"))[0]
}

fn would_win(tab: BrowserTab) -> List<Text> {
  expect tab.texts(css(".would-win")).all(mark => mark == "Would win")
  tab.texts(css(".ribbons li:has(.would-win) strong"))
}

test "B passes over a mark that's under 2 seconds behind, and a practice finish saves nothing" {
  set_time_limit(5m)
  tab = start_run(:millstream, held_by: :space)
  wait(26s)
  expect standing(tab) == "The Hedge, 89%, 4"
  tab.press("b")
  expect standing(tab) == "The Rapids, 100%, 3, Practice"

  wait(52s)
  expect standing(tab) == "The picnic, 74%, 7, Practice"
  wait_for_picnic(tab)
  expect tab.is_visible("The Millstream, in 65.2 seconds")
  expect tab.is_visible("74% fresh, in 67 mm of coat") and would_win(tab) == ["Still chilled"]
  expect_practice_finish(tab)
  expect tab.stored_keys(:local).is_empty()
}

test "each press of B goes further back, and from the summit the run counts again" {
  set_time_limit(5m)
  tab = start_run(:millstream, held_by: :space)
  wait(28s)
  for expected in [
    "The Hedge, 89%, 4, Practice",
    "The Rapids, 100%, 3, Practice",
    "The Overhang, 100%, 2, Practice",
    "The Icefall, 100%, 1",
    "The Icefall, 100%, 1",
  ] {
    tab.press("b")
    expect standing(tab) == expected and tab.is_visible("Get ready…")
  }

  wait(55s)
  wait_for_picnic(tab)
  expect ribbons_won(tab) == ["Still chilled"] and ribbons_marked_new(tab) == ["Still chilled"]
  expect would_win(tab).is_empty() and not tab.is_visible("Practice: nothing is saved.")
  tab.reload()
  expect records(tab) == ["", "74%, Still chilled", ""]
}

test "a hazard that this orange hasn't passed before shows just its bruising, for 3 seconds" {
  set_time_limit(5m)
  tab = start_run(:millstream, held_by: :space)
  wait(28s)
  tab.press("b")
  expect next_pass(tab) == "The Hedge: −12"
  wait(2700ms)
  expect tab.is_visible("The Hedge: −12")
  wait(500ms)
  expect not tab.is_visible("The Hedge: −12")
}

test "B and both buttons go back one mark, where the orange waits and the hold lasts" {
  set_time_limit(5m)
  tab = start_run(:millstream, held_by: :space)
  wait(14s)
  match each("key", "button", "enter", "key in a pause", "button in a pause") {
    "key" => {
      tab.key_down("b")
      tab.key_repeat("b")
    }
    "button" => tab.click("Go back")
    "enter" => {
      tab.focus("Go back")
      tab.key_down("enter")
      tab.key_repeat("enter")
    }
    "key in a pause" => {
      tab.press("p")
      tab.key_down("b")
      tab.key_repeat("b")
    }
    else => {
      tab.press("p")
      tab.click(css("dialog button", text: "Go back"))
    }
  }

  expect standing(tab) == "The Rapids, 100%, 3, Practice" and not tab.is_visible("Carry on")
  place = tab.attribute(css(".you"), "style")
  wait(800ms)
  expect tab.is_visible("Get ready…") and tab.attribute(css(".you"), "style") == place
  wait(1s)
  expect not tab.is_visible("Get ready…") and tab.attribute(css(".you"), "style") != place
  expect tab.is_visible("Rolling")

  // A button may have the focus, and Space mustn't press it.
  tab.key_up("space")
  expect standing(tab) == "The Rapids, 100%, 3, Practice"
  tab.press("r")
  expect standing(tab) == "The Icefall, 100%, 1"
}

test "what was saved on the line stays, if B comes as the orange coasts or at the finish" {
  set_time_limit(5m)
  tab = coast_past_the_line()
  saved = tab.stored(:local, "logbook")
  if each(true, false) { wait_for_picnic(tab) }
  tab.press("b")
  expect standing(tab) == "The picnic, 74%, 7, Practice"
  wait_for_picnic(tab)
  expect_practice_finish(tab)
  expect tab.stored(:local, "logbook") == saved
}

test "the buttons, the word Practice, a pass and a hint all fit a phone together" {
  set_time_limit(5m)
  tab = start_run(:goat_track, held_by: :space)
  wait(10s)
  tab.press("b")
  expect next_pass(tab) == "Eagle Crag: unbruised"
  (width, height) = each((360, 700), (640, 320))
  tab.resize(width, height)
  boxes = tab.bounding_boxes(css(".hud .paper"))
  expect boxes.size == 10 and tab.has_text(css(".hint"), "Keep holding")
  for at, box in boxes {
    expect is_inside(box, width, height) and not boxes[..at].any(other => other.overlaps(box))
  }
}

test "trying a hazard again with the same presses gives the same finish, and wins nothing" {
  set_time_limit(5m)
  tab = open_game()
  play_trail(tab, :millstream, held_by: :space)
  (cutaway, blows) = (tab.texts(css(".cutaway td")), all_blows(tab))

  // The hazard is open as its blows are forgotten.
  tab.click(css(".opener strong", text: "The Rapids"))
  tab.click("Try again: The Rapids")
  expect standing(tab) == "The Rapids, 100%, 3, Practice" and tab.is_visible("Get ready…")

  // Against rocks, a millimeter of snow adds 1 to the peel's 5, so these come to 60 mm.
  figures = tab.name_of(css(".section")).cut_text(": ").1 else panic("the gauge has no figures")
  expect figures.split_text(", ").list().sum(figure => figure.to_int() else 0) == 8 * 5 + 60

  tab.key_down("space")
  expect next_pass(tab) == "The Rapids: −11, was −11"
  wait(35s)
  wait_for_picnic(tab)
  expect tab.is_visible("The Millstream, in 65.2 seconds")
  expect (tab.texts(css(".cutaway td")), all_blows(tab)) == (cutaway, blows)
  expect would_win(tab) == ["Still chilled"]
  expect_practice_finish(tab)
  tab.click("Choose a trail")
  expect records(tab) == ["", "74%, Still chilled", ""]
}

test "a try that's gone back over is compared with the next, and its blows are forgotten" {
  set_time_limit(5m)
  tab = open_game()
  play_trail(tab, :millstream, held_by: :space)
  tab.click("Try again: The Rapids")
  expect next_pass(tab) == "The Rapids: −70, was −11"
  wait(800ms)
  tab.press("b")
  tab.key_down("space")
  expect standing(tab) == "The Rapids, 100%, 3, Practice" and tab.count(css(".pass")) == 0
  expect next_pass(tab) == "The Rapids: −11, was −70"
  wait(35s)
  wait_for_picnic(tab)
  expect blows_at(tab, "The Rapids") == held_through_the_rapids
  expect_blows_to_add_up(tab)
}

test "a perfect practice would win all three ribbons, and leaves the logbook as it was" {
  set_time_limit(10m)
  tab = open_game()
  play_trail(tab, :goat_track, held_by: :space)
  saved = tab.stored(:local, "logbook")
  tab.click("Try again: The Scree")

  // Each hint is followed in the frame that it appears in.
  var passes = List<Text>()
  follow_hints(tab, 100ms, () => {
    for pass in tab.texts(css(".pass")) {
      if not passes.has(pass) { passes.push(pass) }
    }
  })

  expect passes[..2] == ["The Scree: unbruised, was unbruised", "The Brambles: unbruised, was −26"]
  expect tab.is_visible("Not a mark on it")
  expect would_win(tab) == ["Flawless", "Easy peeler", "Still chilled"]
  expect_practice_finish(tab)
  tab.click("Choose a trail")
  expect records(tab) == ["48%", "", ""] and tab.stored(:local, "logbook") == saved
  tab.reload()
  expect records(tab) == ["48%", "", ""]
}

test "the home stretch can be tried alone, and the next orange counts" {
  set_time_limit(5m)
  tab = open_game()
  play_trail(tab, :millstream, held_by: :space)
  blows = all_blows(tab)
  tab.click("Try the home stretch")
  expect standing(tab) == "The picnic, 74%, 7, Practice"
  wait_for_picnic(tab, within: 15s)
  expect tab.is_visible("74% fresh, in 20 mm of coat")
  expect tab.is_visible("The Millstream, in 65.4 seconds") and all_blows(tab) == blows
  snow = tab.texts(css(".cutaway li")).filter_map(layer => layer.strip_suffix(" mm snow")?.to_int())
  expect snow.sum() == 16
  expect_practice_finish(tab)

  // The word on practice is longer than the one on a best, and mustn't crowd a short window.
  tab.resize(640, 320)
  wait(1s)
  expect is_above_buttons(tab, tab.bounding_box(css(".section")), 640)

  tab.click("Roll again")
  expect standing(tab) == "The Icefall, 100%, 1"
}

test "the keyboard can try the first hazard again, which is starting over" {
  set_time_limit(5m)
  tab = open_game()
  play_trail(tab, :millstream, held_by: :space)

  // The cutaway's table and the hazard itself come first.
  for _ in 0..3 { tab.press("tab") }
  expect tab.is_focused("Try again: The Icefall")
  tab.press("space")
  expect standing(tab) == "The Icefall, 100%, 1" and tab.is_visible("Bouncing")
  tab.key_down("space")
  expect tab.is_visible("Rolling")
}

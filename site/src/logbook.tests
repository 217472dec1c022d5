// What's saved at the finish, and what the title shows of it.
import test_tabs { css, wait }
import ./helpers/expected { expect_held_figures }
import ./helpers/player { coast_past_the_line, open_game, play_trail, start_run, wait_for_picnic }
import ./helpers/readings { records, ribbons_marked_new, ribbons_won, standing }

with test_tabs

test "each trail shows its own best, and its ribbons say what they're for" {
  tab = open_game()
  tab.store(:local, "logbook", `{"bests":{"millstream":{"ribbons":["chilled"],"freshness":72}}}`)
  tab.reload()
  expect tab.texts(css(".trail:nth-child(2) .best")) == ["72%"]
  expect tab.attribute(css(".rosette.won"), "aria-label") == "Still chilled: won"
  tab.hover(css(".rosette.won"))
  wait(1s)
  expect tab.is_visible(
    "Still chilled: Some snow left. A ribbon needs at least 55% fresh, and once won, it's kept."
  )
}

test "a first ribbon is new and a first finish is the best, but not the second time" {
  set_time_limit(5m)
  tab = open_game()
  play_trail(tab, :millstream, held_by: :space)
  expect tab.is_visible("74% fresh, in 67 mm of coat") and ribbons_won(tab) == ["Still chilled"]
  expect ribbons_marked_new(tab) == ["Still chilled"] and tab.is_visible("Your best on this trail")

  tab.click("Choose a trail")
  play_trail(tab, :millstream, held_by: :space)
  expect tab.is_visible("74% fresh, in 67 mm of coat") and ribbons_won(tab) == ["Still chilled"]
  expect ribbons_marked_new(tab).is_empty() and not tab.is_visible("Your best on this trail")
}

test "a worse run adds its ribbon to a Flawless, and takes nothing from any trail" {
  set_time_limit(5m)
  tab = open_game()
  millstream = `"millstream":{"ribbons":["flawless"],"freshness":100}`
  north_face = `"north_face":{"ribbons":["easy_peeler"],"freshness":61}`
  tab.store(:local, "logbook", `{"bests":{` + millstream + "," + north_face + "}}")
  play_trail(tab, :millstream, held_by: :space)
  expect ribbons_won(tab) == ["Still chilled"] and ribbons_marked_new(tab) == ["Still chilled"]
  expect not tab.is_visible("Your best on this trail")

  expected: List<Text> = ["", "100%, Flawless, Still chilled", "61%, Easy peeler"]
  tab.click("Choose a trail")
  expect records(tab) == expected
  tab.reload()
  expect records(tab) == expected
}

test "a ribbon that was saved at 0%, before ribbons needed freshness, is kept" {
  set_time_limit(5m)
  tab = open_game()
  tab.store(:local, "logbook", `{"bests":{"millstream":{"ribbons":["easy_peeler"],"freshness":0}}}`)
  tab.reload()
  expect records(tab) == ["", "0%, Easy peeler", ""]
  play_trail(tab, :millstream, held_by: :space)
  tab.click("Choose a trail")
  expect records(tab) == ["", "74%, Easy peeler, Still chilled", ""]
}

test "what another tab saves during a run is kept, even if this one hasn't heard of it" {
  set_time_limit(5m)
  tab = start_run(:millstream, held_by: :space)
  wait(55s)
  theirs = `{"bests":{"millstream":{"ribbons":["chilled","easy_peeler"],"freshness":60}}}`
  tab.store(:local, "logbook", theirs, is_heard: false)
  wait_for_picnic(tab)
  expect ribbons_marked_new(tab).is_empty() and tab.is_visible("Your best on this trail")
  tab.reload()
  expect records(tab) == ["", "74%, Easy peeler, Still chilled", ""]
}

test "one damaged entry empties the logbook, and the next finish puts its text aside" {
  set_time_limit(5m)
  tab = open_game()
  sound = `"north_face":{"ribbons":["chilled"],"freshness":72}`
  damaged = `{"bests":{` + sound + `,"millstream":{"ribbons":[],"freshness":720}}}`
  tab.store(:local, "logbook", damaged)
  tab.reload()
  expect records(tab) == ["", "", ""] and tab.stored(:local, "logbook") == damaged
  play_trail(tab, :goat_track)
  tab.click("Choose a trail")
  expect records(tab) == ["0%", "", ""] and tab.stored(:local, "logbook.unread") == damaged
}

test "a saved run that has one ribbon four times counts as damaged" {
  tab = open_game()
  ribbons = `["chilled","chilled","chilled","chilled"]`
  tab.store(:local, "logbook", `{"bests":{"millstream":{"freshness":7,"ribbons":` + ribbons + "}}}")
  tab.reload()
  expect tab.count(css(".best")) == 0 and tab.is_visible("Drop the orange")
}

test "a run is saved on the line, even if R drops a new orange before it has stopped" {
  set_time_limit(5m)
  tab = coast_past_the_line()
  tab.press("r")
  expect standing(tab) == "The Icefall, 100%, 1" and not tab.is_visible("Undo")
  wait_for_picnic(tab, within: 70s)
  expect_held_figures(tab)
  expect ribbons_won(tab) == ["Still chilled"] and ribbons_marked_new(tab).is_empty()
  expect not tab.is_visible("Your best on this trail")
  tab.click("Choose a trail")
  expect records(tab) == ["", "74%, Still chilled", ""]
}

test "with the storage full, the page says so, and the run is kept only until a reload" {
  set_time_limit(5m)
  tab = open_game()
  tab.set_storage_full(true)
  play_trail(tab, :millstream, held_by: :space)
  expect_held_figures(tab)
  expect ribbons_marked_new(tab) == ["Still chilled"]
  expect tab.is_visible("Your changes couldn't be saved on this device.")
  tab.click("Choose a trail")
  expect records(tab) == ["", "74%, Still chilled", ""]
  tab.reload()
  expect records(tab) == ["", "", ""] and tab.stored(:local, "logbook") is none
}

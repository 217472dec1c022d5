// The picnic's verdict, and its ribbons.
import test_tabs { css, wait }
import ./helpers/expected { too_bruised }
import ./helpers/player { follow_hints, open_game, play_trail, start_run, wait_for_picnic }
import ./helpers/readings { records, ribbons_marked_new, ribbons_won }

with test_tabs

test "an orange that's never held is bare marmalade, and the next one starts fresh" {
  set_time_limit(5m)
  tab = start_run(:goat_track)
  earlier_best = `{"bests":{"goat_track":{"ribbons":["chilled"],"freshness":72}}}`
  tab.store(:local, "logbook", earlier_best)
  wait(55s)
  wait_for_picnic(tab)
  expect not tab.is_visible("Your best on this trail")
  expect tab.stored(:local, "logbook") == earlier_best
  expect tab.texts(css("h1")) == ["Marmalade"]
  expect tab.count(css("td", text: "bare peel")) == 8

  // Each blow does its force less the peel's 5. There are five brambles, and four gulls.
  recaps = tab.texts(css(".encounters small"))
  expect recaps[..2] == ["−16, needed more snow", "−28, needed more snow"]
  expect recaps[3..] == ["−{5 * 19}, needed more sand", "−{4 * 22}, needed more sand"]

  tab.resize(360, 700)
  expect not tab.overflows_horizontally(css(".backdrop"))
  tab.click("Roll again")
  expect tab.texts(css(".freshness")) == ["100% fresh"] and tab.is_visible("In 50 m")
}

test "doing what the hints say wins the ribbons, which are still there after a reload" {
  set_time_limit(10m)
  tab = start_run(:goat_track)
  follow_hints(tab, 200ms, () => {})
  expect ribbons_won(tab) == ["Flawless", "Easy peeler", "Still chilled"]
  expect ribbons_marked_new(tab) == ribbons_won(tab)
  expect tab.is_visible("Not a mark on it") and tab.is_visible("Your best on this trail")
  tab.reload()
  expect tab.texts(css(".best")) == ["100%"]
  expect tab.count(css(".trail:first-child .rosette.won")) == 3
  expect tab.count(css(".rosette.won")) == 3
}

test "an orange that's never held wins nothing, though it's the trail's best so far" {
  set_time_limit(5m)
  tab = open_game()
  play_trail(tab, :goat_track)
  expect tab.is_visible("0% fresh, in 0 mm of coat")
  expect tab.count(css(".rosette[aria-label$='not won']")) == 3 and ribbons_won(tab).is_empty()
  expect tab.is_visible(too_bruised) and tab.is_visible("Your best on this trail")
  tab.click("Choose a trail")
  expect records(tab) == ["0%", "", ""]
}

// Pausing, carrying on and starting over.
import test_tabs { BrowserTab, css, wait }
import ./helpers/expected { expect_held_figures }
import ./helpers/player { coast_past_the_line, start_run, wait_for_picnic }
import ./helpers/readings { ribbons_marked_new }
import ./helpers/screens { screen_of }

with test_tabs

fn distance(tab: BrowserTab) -> List<Text> { tab.texts(css(".forecast small")) }

test "a pause stops the orange, and there's a moment to get ready afterward" {
  set_time_limit(2m)
  tab = start_run(:goat_track)
  wait(2s)
  way = each("p", "escape", "button")
  if way == "button" { tab.click("Pause") } else { tab.press(way) }
  paused_at = distance(tab)
  wait(2s)
  expect tab.is_visible("Carry on") and distance(tab) == paused_at

  if way == "button" { tab.click("Carry on") } else { tab.press(way) }
  tab.key_down("space")
  wait(800ms)
  expect tab.is_visible("Get ready…") and tab.is_visible("Rolling") and distance(tab) == paused_at
  wait(1s)
  expect not tab.is_visible("Get ready…") and distance(tab) != paused_at

  // The Pause button may have the focus back, and Space mustn't press it.
  tab.key_up("space")
  expect tab.is_visible("Bouncing") and not tab.is_visible("Carry on")
}

test "starting over forgets the bruises, from the keyboard or from a pause" {
  set_time_limit(2m)
  tab = start_run(:goat_track)
  wait(9s)
  expect tab.texts(css(".freshness")) == ["84% fresh"]
  if each(true, false) {
    tab.press("r")
  } else {
    tab.click("Pause")
    tab.click("Start over")
  }

  expect tab.texts(css(".freshness")) == ["100% fresh"] and distance(tab) == ["In 50 m"]
}

test "a pause as the orange coasts past the line keeps the finish waiting" {
  set_time_limit(5m)
  tab = coast_past_the_line()
  tab.press("p")
  wait(10s)
  expect screen_of(tab) == :pause and tab.count(css(".finish")) == 0
  tab.click("Carry on")
  wait_for_picnic(tab)
  expect_held_figures(tab)
  expect ribbons_marked_new(tab) == ["Still chilled"] and tab.is_visible("Your best on this trail")
}

test "a click outside the pause closes it, and isn't a hold" {
  tab = start_run(:goat_track)
  tab.press("p")
  expect screen_of(tab) == :pause
  tab.point_at(css("dialog"), -100.0, -100.0)
  tab.pointer_down()
  tab.pointer_up()
  expect screen_of(tab) == :run and tab.is_visible("Get ready…") and tab.is_visible("Bouncing")
}

// Choosing a trail, and dropping the orange.
import test_tabs { css, wait }
import ./helpers/player { open_game }

with test_tabs

test "the chosen trail is the one that's run, and is still chosen on the way back" {
  (trail, first_hazard) = each(("The Millstream", "The Icefall"), ("The North Face", "The Serac"))
  tab = open_game()
  expect tab.is_checked("The Goat Track")
  tab.click(trail)
  tab.click("Drop the orange")
  expect tab.texts(css(".forecast h2")) == [first_hazard]
  tab.click("Pause")
  tab.click("Choose a trail")
  expect tab.is_checked(trail) and not tab.is_checked("The Goat Track")
}

test "nothing starts until the orange is dropped, which Space does too" {
  tab = open_game()
  tab.press("r")
  tab.press("p")
  wait(3s)
  tab.press("space")
  expect tab.is_visible("In 50 m")
}

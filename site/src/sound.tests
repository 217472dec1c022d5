// Muting.
import test_tabs { css }
import ./helpers/player { start_run }

with test_tabs

test "the sound can be turned off by its button or its key, and stays off" {
  tab = start_run(:goat_track)
  expect tab.attribute(css("[aria-label=Mute]"), "aria-pressed") == "false"
  if each(true, false) { tab.click("Mute") } else { tab.press("m") }
  tab.reload()
  tab.click("Drop the orange")
  expect tab.attribute(css("[aria-label=Mute]"), "aria-pressed") == "true"
}

// The screens that the page can show, and the way to each.
import test_tabs { BrowserTab, css, wait }
import ./player { wait_for_picnic }

pub type Screen = title | guide | run | pause | finish

pub fn screen_of(tab: BrowserTab) -> Screen {
  if tab.is_visible("Got it") { return :guide }
  if tab.is_visible("Carry on") { return :pause }
  if tab.count(css(".hud")) == 1 { return :run }
  if tab.count(css(".finish")) == 1 { :finish } else { :title }
}

// Gets there from any screen but the finish, by way of the title and the first trail. A run or a
// pause is `run_time` from the drop.
pub fn go_to(tab: BrowserTab, screen: Screen, run_time: Duration = 100ms) {
  if tab.count(css("dialog")) > 0 { tab.press("escape") }
  if tab.count(css(".hud")) > 0 {
    tab.press("p")
    tab.click("Choose a trail")
  }

  if not tab.is_checked("The Goat Track") { tab.click("The Goat Track") }
  if screen == :guide { tab.click("How to play") }
  if screen is :title | :guide { return }

  tab.click("Drop the orange")
  if screen == :finish { wait_for_picnic(tab, within: 70s) } else { wait(run_time) }
  if screen == :pause { tab.click("Pause") }
}

// The screens that the page can show.
import test_tabs { BrowserTab, css }

pub type Screen = title | guide | rolling | paused

pub fn screen_of(tab: BrowserTab) -> Screen {
  if tab.is_visible("Got it") { return :guide }
  if tab.is_visible("Carry on") { return :paused }
  if tab.count(css(".hud")) == 1 { :rolling } else { :title }
}

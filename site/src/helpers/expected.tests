// What tests of several subjects expect to find.
import test_tabs { BrowserTab, css, wait }
import ./player { wait_for_picnic }
import ./readings {
  all_blows, blows_at, is_above_buttons, is_inside, position, records, ribbons_marked_new,
  ribbons_won,
}

pub fn expect_to_wait_at(tab: BrowserTab, expected: [Text]) {
  wait(800ms)
  expect tab.is_visible("Get ready…") and position(tab) == expected
}

pub const held_through_the_rapids: List<Text> = [
  "6 | 8 mm snow 2 mm baked mud | 21 | 19 | stopped",
  "8 | 2 mm snow 5 mm baked mud | 27 | 19 | stopped",
  "5 | 8 mm snow 2 mm baked mud | 21 | 19 | stopped",
  "6 | 8 mm snow 1 mm baked mud | 17 | 19 | 2",
  "3 | 9 mm snow 1 mm baked mud | 18 | 19 | 1",
  "6 | 6 mm snow | 11 | 19 | 8",
]

// The finish of an orange that was held all the way down the Millstream.
pub fn expect_held_figures(tab: BrowserTab) {
  expect tab.is_visible("74% fresh, in 67 mm of coat")
  expect tab.is_visible("The Millstream, in 65.2 seconds")
}

// Holds on to the finish that the Millstream has with no slip, and finds it saved.
pub fn expect_held_finish(tab: BrowserTab) {
  wait_for_picnic(tab, within: 70s)
  expect_held_figures(tab)
  expect blows_at(tab, "The Rapids") == held_through_the_rapids
  expect ribbons_won(tab) == ["Still chilled"] and ribbons_marked_new(tab) == ["Still chilled"]
  tab.click("Choose a trail")
  expect records(tab) == ["", "74%, Still chilled", ""]
  tab.reload()
  expect records(tab) == ["", "74%, Still chilled", ""]
}

pub fn expect_practice_finish(tab: BrowserTab) {
  expect tab.is_visible("Practice: nothing is saved.")
  expect tab.count(css(".won")) == 0 and tab.count(css(".rosette[aria-label$='not won']")) == 3
  expect not tab.is_visible("New") and not tab.is_visible("Your best on this trail")
}

pub fn expect_blows_to_add_up(tab: BrowserTab) {
  listed = all_blows(tab).flat_map(blows => blows)
  totals = List.filled_by(8, index => {
    listed
      .filter(blow => blow.starts_with("{index + 1} |") and not blow.ends_with("stopped"))
      .sum(blow => blow.cut_last(' ').1?.to_int() else panic("a bruise isn't a number"))
  })

  expect tab.texts(css(".cutaway td:last-child"))
    == totals.map(total => if total == 0 { "none" } else { "{total}" })
}

// What the gauge and the finish both say of a ruined orange.
pub const too_bruised = "Too bruised for ribbons: they need 55% fresh."

// Opens every hazard, and scrolls from top to bottom. Each of `targets` has to come wholly into
// view.
pub fn expect_to_reach(tab: BrowserTab, targets: Str, count: Int) {
  for hazard in tab.texts(css(".opener strong")) { tab.click(css(".opener strong", text: hazard)) }
  for (width, height) in [(360, 700), (800, 370), (1280, 800)] {
    tab.resize(width, height)
    tab.scroll_by(css(".backdrop"), 0.0, -9000.0)
    expect not tab.overflows_horizontally(css(".backdrop"))

    var seen = Set<Int>()
    for _ in 0..30 {
      (list, picture) = (tab.bounding_box(css(".encounters")), tab.bounding_box(css(".section")))
      for index, box in tab.bounding_boxes(css(targets)) {
        expect box.x > list.x - 1.0 and box.x + box.width < list.x + list.width + 1.0
        is_clear = is_above_buttons(tab, box, width) and not box.overlaps(picture)
        if is_clear and is_inside(box, width, height) { seen.add(index) }
      }

      if seen.size == count { break }
      tab.scroll_by(css(".backdrop"), 0.0, F64(height) / 2.0)
    }

    expect seen.size == count
  }
}

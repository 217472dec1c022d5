// What the page shows, read back as plain values.
import test_tabs { BoundingBox, BrowserTab, css }

pub fn is_muted(tab: BrowserTab) -> Bool { tab.stored(:local, "muted") == "true" }

// The freshness and the won ribbons that the title shows for each trail.
pub fn records(tab: BrowserTab) -> List<Text> {
  List.filled_by(3, index => {
    row = ".trail:nth-child({index + 1})"
    won = ["Flawless", "Easy peeler", "Still chilled"].filter(title => {
      tab.count(css("{row} .rosette.won[aria-label='{title}: won']")) == 1
    })

    (tab.texts(css("{row} .best")) + won.map(title => "{title}")).join(", ")
  })
}

// What the gauge names, the freshness, the number of marks, and whether the run is practice.
pub fn standing(tab: BrowserTab) -> Text {
  shown = tab.texts(css(".forecast h2"))
    + tab.texts(css(".freshness strong"))
    + ["{tab.count(css(".map .mark"))}"]
    + tab.texts(css(".practice .tag"))
  shown.join(", ")
}

// Where the orange is on the map, and everything that the gauge says.
pub fn position(tab: BrowserTab) -> List<Text> {
  place = tab.attribute(css(".you"), "style") else panic("the orange isn't on the map")
  [place, tab.name_of(css(".section")), standing(tab)] + tab.texts(css(".forecast > *"))
}

// The color at a distance from a section's center, in the units of art/section.stet, toward the
// middle of a side. Sides count from 1 here, as they do on the page.
pub fn color_in_section(tab: BrowserTab, side: Int, distance: F64) -> (Int, Int, Int) {
  size = tab.bounding_box(css(".section")).width
  angle = (F64(side - 1) * 45.0).to_radians()
  (x, y) = (150.0 + distance * angle.sin(), 150.0 - distance * angle.cos())
  color = tab.color_at(css(".section"), x * size / 300.0, y * size / 300.0)
  (color.r, color.g, color.b)
}

pub fn ribbons_won(tab: BrowserTab) -> List<Text> { tab.texts(css(".ribbons li.won strong")) }

pub fn ribbons_marked_new(tab: BrowserTab) -> List<Text> {
  expect tab.texts(css(".new")).all(mark => mark == "New")
  tab.texts(css(".ribbons li:has(.new) strong"))
}

// Opens a hazard, reads each of its blows as a line of text, and closes it again.
pub fn blows_at(tab: BrowserTab, hazard: Str) -> List<Text> {
  opener = css(".opener strong", text: hazard)
  tab.click(opener)
  expect tab.texts(css(".blows h2")) == [hazard]
  blows = tab.texts(css(".blows td")).chunks(5).map(cells => cells.join(" | "))
  expect tab.has_text(css(".blows"), "Cleared") == blows.is_empty()
  tab.click(opener)
  expect tab.count(css(".blows")) == 0
  blows
}

pub fn all_blows(tab: BrowserTab) -> List<List<Text>> {
  tab.texts(css(".opener strong")).map(hazard => blows_at(tab, hazard))
}

pub fn is_inside(box: BoundingBox, width: Int, height: Int) -> Bool {
  is_across = box.x >= 0.0 and box.x + box.width <= F64(width)
  is_across and box.y >= 0.0 and box.y + box.height <= F64(height)
}

// Whether all of a box is on the screen, and clear of the strip that has the buttons.
pub fn is_above_buttons(tab: BrowserTab, box: BoundingBox, width: Int) -> Bool {
  is_inside(box, width, tab.bounding_box(css("footer")).y.ceil().to_int_clamped())
}

pub fn stage_color(tab: BrowserTab, x: F64, y: F64) -> (Int, Int, Int) {
  color = tab.color_at(css("#stage"), x, y)
  (color.r, color.g, color.b)
}

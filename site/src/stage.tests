// The slope, as the canvas shows it.
import test_tabs { BrowserTab, TestColor, becomes_true, css, wait }
import ./helpers/player { start_run }
import ./helpers/readings { color_in_section }
import ./rules/presses { play }
import ./rules/trails { Trail }

with test_tabs

test "the slope shows the orange, and the snow that it gathers" {
  tab = start_run(:goat_track)
  tab.resize(1200, 700)
  tab.key_down("space")
  wait(5s)

  // At this size a unit is a pixel, and the camera keeps the orange 27% of the way across.
  column = List.filled_by(50, row => tab.color_at(css("#stage"), 312.0, 300.0 + F64(row) * 3.0))
  fruit = column.find_where(color => (color.r, color.g, color.b) == (0xff, 0x8c, 0x1a))
    else panic("the orange isn't drawn")
  expect column[fruit - 6..fruit].any(color => (color.r, color.g, color.b) == (0xf6, 0xfb, 0xff))
}

// At 1200 by 700 a unit is a pixel, and the camera keeps the orange 27% of the way across.
const center_x = 324.0

// Goes along the orange's column from `y`, as far as the fruit's color, bruised or not.
fn edge_of_fruit(tab: BrowserTab, y: F64, stride: F64) -> F64 {
  for row in 0..30 {
    at = y + F64(row) * stride
    color = tab.color_at(css("#stage"), center_x, at)
    if color.r > 115 and color.r > color.g + 45 { return at }
  }

  panic("the orange isn't drawn")
}

fn center_y(tab: BrowserTab) -> F64 {
  (edge_of_fruit(tab, 322.0, 2.0) + edge_of_fruit(tab, 408.0, -2.0)) / 2.0
}

// `degrees` go clockwise from the direction of the sea.
fn color_toward(tab: BrowserTab, from_y: F64, degrees: F64, distance: F64) -> TestColor {
  angle = degrees.to_radians()
  tab.color_at(css("#stage"), center_x + distance * angle.cos(), from_y + distance * angle.sin())
}

// Wet mud, or one of the darker specks in it.
fn is_muddy(color: TestColor) -> Bool {
  0x38 <= color.r <= 0x5e and 0x23 <= color.g <= 0x3d and 0x1a <= color.b <= 0x29
}

// With rocks ahead, the gauge gives a side 5 for its peel and 1 for each millimeter of wet mud.
fn mud_depths(tab: BrowserTab) -> List<Int> {
  label = tab.attribute(css(".section"), "aria-label") else panic("the gauge has no label")
  figures = label.strip_prefix("Protection on each side: ") else panic("no hazard is ahead")
  figures.split_text(", ").list().map(figure => (figure.to_int() else panic("not a number")) - 5)
}

// Lets the orange roll until a side gathers something, and returns that side.
fn next_to_gather(tab: BrowserTab) -> Int {
  before = mud_depths(tab)
  for _ in 0..60 {
    wait(16ms)
    now = mud_depths(tab)
    for side in 0..8 {
      if now[side] > before[side] { return side }
    }
  }

  panic("no side gathered anything")
}

test "the side that's seen on the ground is the one that gathers, and bruises turn with theirs" {
  set_time_limit(5m)
  tab = start_run(:goat_track)
  tab.resize(1200, 700)

  // The orange bounces down to the mud, bare and bruised, and then rolls up a lopsided coat.
  wait(18s)
  expect becomes_true(10s, () => tab.has_text(css(".hints"), "Hold to gather mud"))
  tab.key_down("space")
  while mud_depths(tab).any(depth => depth < 3) { wait(100ms) }
  tab.set_frame_rate(60)
  while mud_depths(tab).any(depth => depth < 4) { _ = next_to_gather(tab) }
  is_bruised = List.filled_by(8, side => color_in_section(tab, side + 1, 49.5).0 < 200)
  expect is_bruised.has(true) and is_bruised.has(false)

  // For one whole turn, four sides have 8 mm or more, and the other four 5 mm or less.
  for _ in 0..8 {
    gatherer = next_to_gather(tab)
    (depths, y) = (mud_depths(tab), center_y(tab))
    expect depths.count(depth => depth >= 8) == 4 and depths.count(depth => depth <= 5) == 4
    expect is_muddy(color_toward(tab, y, 90.0, 66.0))

    // The ground is at about 98 degrees here, and a side gathers as its leading edge gets there.
    for turns in 0..8 {
      (side, degrees) = ((gatherer + turns) % 8, 77.0 + 45.0 * F64(turns))
      expect (110 < color_toward(tab, y, degrees, 20.0).r < 200) == is_bruised[side]

      // The two lowest sides can't be told from the mud that they're in.
      if turns < 2 { continue }
      expect is_muddy(color_toward(tab, y, degrees, 26.0 + 6.5 * 2.2)) == (depths[side] >= 8)
    }
  }
}

test "however a trail is played, the camera has made room by the time that the orange stops" (
  spells: List<u8>,
) {
  route = each(Trail.all).route()
  var run = play(route, spells, (_, _, _) => {})
  while not run.body.has_stopped() { _ = run.step(route, false) }

  // The nearer picnicker's feet are 189 units past the line.
  expect least_coast <= run.body.x - route.length < 189.0
}

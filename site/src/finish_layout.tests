// What's in view at the finish, in each kind of window. site/test/large_fonts.mjs tries the fonts.
import test_tabs { BrowserTab, css, wait }
import ./helpers/expected { expect_to_reach }
import ./helpers/player { Holder, open_game, play_trail, start_run, wait_for_picnic }
import ./helpers/readings { all_blows, is_above_buttons, is_inside, stage_color }
import ./rules/trails { Trail }

with test_tabs

const blanket_red = (0xe0, 0x47, 0x3a)
const blanket_pink = (0xf4, 0xa3, 0x97)
const parasol_red = (0xe8, 0x50, 0x3c)

// Finds the picnic by its colors, and not by the camera's figures.
fn expect_picnic_beside_panel(tab: BrowserTab, width: Int, height: Int) {
  tab.resize(width, height)
  wait(1s)
  panel = tab.bounding_box(css(".finish"))
  expect is_inside(panel, width, height) and not tab.overflows_horizontally(css(".finish"))

  var hem = F64(height) / 2.0 + 150.0
  while not [blanket_red, blanket_pink].has(stage_color(tab, F64(width) * 0.22, hem)) { hem -= 3.0 }

  // The blanket's front row has 17 red checks, 30 units apart, and the first begins 15 units in.
  stride = F64(width) / 400.0
  places = List.filled_by(400, at => F64(at) * stride).filter(x => x < panel.x)
  reds = places.filter(x => stage_color(tab, x, hem - 2.0) == blanket_red)
  checks = reds.filter(x => not reds.any(other => x - 1.5 * stride < other < x))
  expect checks.size == 17
  unit = (checks[16] - checks[0]) / 480.0
  (line, ground) = (checks[0] - 15.0 * unit, hem - 21.0 * unit)
  expect line > 0.0

  // The parasol's tip reaches furthest toward the panel.
  expect stage_color(tab, line + 495.0 * unit, ground - 220.0 * unit) == parasol_red
  expect line + 520.0 * unit < panel.x

  // Behind the orange there's only the sea, which has more green in it than red.
  expect places.filter(x => line + 60.0 * unit < x < line + 160.0 * unit).any(x => {
    (red, green, _) = stage_color(tab, x, ground - 30.0 * unit)
    red > green + 45
  })
}

test "a large window shows the orange, its picnic and the whole panel" {
  set_time_limit(5m)
  (trail, holder) = each<(Trail, Holder?)>((:goat_track, none), (:millstream, :space))
  tab = open_game()
  play_trail(tab, trail, held_by: holder)
  for (width, height) in [(1280, 800), (1920, 1080), (1280, 1600), (2560, 800)] {
    expect_picnic_beside_panel(tab, width, height)
  }
}

test "the panel still fits beside the picnic when the orange has dozens of layers" {
  set_time_limit(5m)
  tab = start_run(:north_face)

  // A search for the most layers found these half seconds of holding and letting go, in turn.
  for at, halves in [1, 1, 7, 3, 5, 4, 8, 2, 7, 2, 2, 3, 13, 1, 12, 2, 4, 1, 10, 1, 4, 5, 24] {
    if at % 2 == 0 { tab.key_down("space") } else { tab.key_up("space") }
    wait(500ms * halves)
  }

  wait_for_picnic(tab)
  expect tab.count(css(".layers li")) >= 32
  expect_picnic_beside_panel(tab, 1280, 800)
  expect_to_reach(tab, ".blows tbody tr", all_blows(tab).sum(blows => blows.size))
}

test "a phone on its side shows the whole cutaway and the buttons, and scrolls to the rest" {
  set_time_limit(5m)
  (trail, holder, hazards) =
    each<(Trail, Holder?, Int)>((:goat_track, none, 5), (:millstream, :space, 6))
  tab = open_game()
  tab.resize(800, 370)
  play_trail(tab, trail, held_by: holder)

  for (width, height) in [(800, 370), (640, 320)] {
    tab.resize(width, height)
    wait(1s)
    expect not tab.overflows_horizontally(css(".backdrop"))

    var seen = Set<Int>()
    for _ in 0..30 {
      picture = tab.bounding_box(css(".section"))
      expect is_above_buttons(tab, picture, width) and picture.height >= 200.0
      for button in ["Roll again", "Choose a trail"] {
        expect is_inside(tab.bounding_box(button), width, height)
      }

      for index, box in tab.bounding_boxes(css("tbody tr, .encounter")) {
        if is_above_buttons(tab, box, width) and not box.overlaps(picture) { seen.add(index) }
      }

      tab.scroll_by(css(".section"), 0.0, 40.0)
    }

    expect seen.size == 8 + hazards
    tab.scroll_by(css(".section"), 0.0, -2000.0)
  }
}

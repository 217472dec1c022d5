// The map, the hints and the gauge.
import test_tabs { becomes_true, css, wait }
import ./helpers/expected { too_bruised }
import ./helpers/player { drop_orange, open_game, start_run, wait_for_picnic }
import ./helpers/readings { color_in_section, is_inside, ribbons_won }

with test_tabs

const short_red = (0xc9, 0x2a, 0x2a)
const ready_green = (0xcd, 0xec, 0xcf)

test "a bare orange is warned of the first drop, and has only its peel" {
  tab = start_run(:goat_track)
  expect tab.texts(css(".forecast > *"))
    == ["In 50 m", "The Cornice", "Hits with force 21", "Wear snow", "0 of 8 sides ready"]
  expect tab.attribute(css(".section"), "aria-label")
    == "Protection on each side: 5, 5, 5, 5, 5, 5, 5, 5"
  for side in 1..=8 { expect color_in_section(tab, side, 146.0) == short_red }
}

test "holding readies every side, and the drop then leaves no bruise" {
  tab = start_run(:goat_track, held_by: :space)
  wait(5s)
  expect tab.is_visible("8 of 8 sides ready")
  for side in 1..=8 { expect color_in_section(tab, side, 146.0) == ready_green }
  wait(3s)
  expect tab.texts(css(".forecast h2")) == ["Eagle Crag"]
  expect tab.texts(css(".freshness")) == ["100% fresh"]
}

// What a millimeter of each color stops of a thorn, as the guide gives it.
table worth_against_thorns(color: (Int, Int, Int)) -> Int {
  (0xf6, 0xfb, 0xff) => 1
  (0xc0, 0x60, 0x3a) => 2
  (0xf2, 0xd1, 0x84) => 4
  else               => 0
}

test "with an uneven coat, the gauge's figures and colors follow from the layers that it draws" {
  set_time_limit(5m)
  tab = start_run(:goat_track, held_by: :space)
  wait(38s)
  tab.press("p")
  expect tab.is_visible("The Brambles") and tab.is_visible("Hits with force 24")

  var figures = List<Int>()
  for side in 1..=8 {
    var protection = 5
    for at in 0..10 {
      protection += worth_against_thorns(color_in_section(tab, side, 54.75 + 5.5 * F64(at)))
    }

    figures.push(protection)
    expect color_in_section(tab, side, 146.0)
      == (if protection >= 24 { ready_green } else { short_red })
  }

  ready = figures.count(figure => figure >= 24)
  expect 0 < ready < 8 and tab.is_visible("{ready} of 8 sides ready")
  expect tab.attribute(css(".section"), "aria-label")
    == "Protection on each side: {figures.map(figure => "{figure}").join(", ")}"
}

test "a bare orange loses what the drop has over its peel, and the hint moves on" {
  tab = start_run(:goat_track)
  expect tab.is_visible("Hold to hug the slope and gather snow.")
  wait(9s)
  expect tab.texts(css(".freshness")) == ["{100 - (21 - 5)}% fresh"]
  expect not tab.is_visible("Hold to hug the slope and gather snow.")
}

test "the map has the trail's five hazards, and the orange moves along it" {
  tab = start_run(:goat_track)
  expect tab.count(css(".grounds svg")) == 5
  tab.key_down("space")
  wait(6500ms)

  // The first cliff is 2,000 units along a trail of 19,000.
  (map, you) = (tab.bounding_box(css(".grounds")), tab.bounding_box(css(".you")))
  expect ((you.x + you.width / 2.0 - map.x) / map.width).is_near(2.0 / 19.0, 0.01)
}

test "the map has a mark at the summit, and gains one where the gauge moves on" {
  tab = start_run(:goat_track, held_by: :space)
  expect tab.count(css(".map .mark")) == 1
  expect becomes_true(10s, () => tab.count(css(".map .mark")) == 2 or tab.is_visible("Eagle Crag"))
  expect tab.is_visible("Eagle Crag")
  expect tab.name_of(css(".map")) == "Map of The Goat Track, with 2 marks"

  // The orange lands a little past the first cliff, which is 2,000 units along a trail of 19,000.
  wait(2s)
  map = tab.bounding_box(css(".grounds"))
  places = tab.bounding_boxes(css(".map .mark"))
    .map(mark => { (mark.x + mark.width / 2.0 - map.x) / map.width * 19000.0 })

  expect places.size == 2 and places[0].is_near(0.0, 20.0) and 2000.0 < places[1] < 2250.0
}

test "the gauge and the hint fit a phone" {
  tab = start_run(:goat_track)
  (width, height) = each((360, 700), (740, 360))
  tab.resize(width, height)
  for part in [".hint", ".gauge", ".control", ".map"] {
    box = tab.bounding_box(css(part))
    expect box.x >= 0.0 and box.x + box.width <= F64(width) and box.y + box.height <= F64(height)
  }
}

test "a side whose protection just matches the force shows as ready" {
  tab = start_run(:goat_track, held_by: :space)

  // Four millimeters of snow and the peel come to the Cornice's 21.
  expect becomes_true(5s, () => {
    (tab.attribute(css(".section"), "aria-label") else "").starts_with(
      "Protection on each side: 21"
    )
  })

  tab.press("p")
  expect color_in_section(tab, 1, 146.0) == ready_green
}

test "only the Sea Cliff is advised a second coat, in the gauge and at the finish" {
  set_time_limit(5m)
  tab = open_game()
  tab.resize(740, 360)
  drop_orange(tab, :north_face)
  for (hazard, advice) in [
    ("The Serac", "Wear snow"),
    ("The Long Drop", "Wear snow"),
    ("The Teeth", "Wear baked mud"),
    ("The Gorse", "Wear sand"),
    ("The Sea Cliff", "Wear snow or wet mud"),
    ("The Colony", "Wear sand"),
  ] {
    expect becomes_true(20s, () => tab.is_visible(hazard))
    expect tab.texts(css(".forecast > *"))[3] == advice
    expect is_inside(tab.bounding_box(css(".gauge")), 740, 360)
    expect not tab.overflows_horizontally(css(".gauge"))
  }

  wait_for_picnic(tab)
  recaps = tab.texts(css(".opener small"))
  expect recaps[..2] == ["−20, needed more snow", "−32, needed more snow"]
  expect recaps[4] == "−16, needed more snow or wet mud"
}

test "the gauge draws snow far lighter than the empty room outside it" {
  tab = start_run(:goat_track, held_by: :space)
  wait(2500ms)
  tab.press("p")
  for side in 1..=8 {
    (snow, room) = (color_in_section(tab, side, 54.75), color_in_section(tab, side, 104.25))
    expect snow.0 - room.0 > 100 and snow.1 - room.1 > 100 and snow.2 - room.2 > 100
  }
}

test "an orange that's fresh enough is still advised about its coat, after the last hazard" {
  set_time_limit(5m)
  tab = start_run(:millstream, held_by: :space)
  wait(62s)
  expect tab.is_visible("Aim for 16 mm or less") and not tab.is_visible(too_bruised)
  expect tab.texts(css(".readiness:not(.ready)")) == ["67 mm of coat"]
  wait_for_picnic(tab)
  expect ribbons_won(tab) == ["Still chilled"] and not tab.is_visible(too_bruised)
}

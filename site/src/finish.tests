import test_tabs { BrowserTab, css, wait }
import ./helpers/expected { expect_blows_to_add_up, held_through_the_rapids }
import ./helpers/player { Holder, follow_hints, open_game, play_trail, start_run, wait_for_picnic }
import ./helpers/readings {
  all_blows, blows_at, color_in_section, is_above_buttons, is_inside, records, ribbons_marked_new,
  ribbons_won,
}
import ./rules/material { Material }
import ./rules/orange { Orange }
import ./rules/trails { Trail, follow }

with test_tabs

const too_bruised = "Too bruised for ribbons: they need 55% fresh."

table painted(material: Material?) -> (Int, Int, Int) {
  some(:snow) => (0xf6, 0xfb, 0xff)
  some(:mud)  => (0x5e, 0x3d, 0x29)
  some(:clay) => (0xc0, 0x60, 0x3a)
  some(:sand) => (0xf2, 0xd1, 0x84)
  none        => (0x66, 0x78, 0x8f)
}

// Reads a side's listed layers back into a stack, and checks the swatch beside each.
fn listed_stack(tab: BrowserTab, side: Int) -> List<Material> {
  items = "tbody tr:nth-child({side}) li"
  var stack = List<Material>()
  for at, layer in tab.texts(css(items)) {
    (amount, some(label)) = layer.cut_text(" mm ") else panic("a layer has no thickness")
    material =
      Material.all.first_where(known => known.label == label) else panic("unknown material")
    stack.grow_by(amount.to_int() else panic("a thickness isn't a number"), material)

    (red, green, blue) = painted(material)
    style = tab.attribute(css("{items}:nth-child({at + 1}) .swatch"), "style") else ""
    expect style.contains("background-color: rgb({red}, {green}, {blue})")
  }

  stack
}

fn expect_cutaway_of(tab: BrowserTab, expected: Orange) {
  for index, side in expected.sides {
    expect listed_stack(tab, index + 1) == side.stack
    for at in 0..10 {
      expect color_in_section(tab, index + 1, 52.0 + 5.5 * (F64(at) + 0.5))
        == painted(side.stack.get(at))
    }

    // A bruise darkens the peel, which is otherwise at full red.
    expect (color_in_section(tab, index + 1, 49.5).0 < 200) == (side.bruise > 0)
  }

  bruises = expected.sides.map(side => if side.bruise == 0 { "none" } else { "{side.bruise}" })
  expect tab.texts(css("tbody td:last-child")) == bruises
  expect tab.texts(css(".totals"))
    == ["{100 - expected.total_bruise()}% fresh, in {expected.total_coat()} mm of coat"]
}

test "the cutaway lists and draws every millimeter and bruise that the orange arrived with" {
  set_time_limit(5m)
  tab = start_run(:goat_track, held_by: :space)
  expected = follow(Trail.goat_track.route(), []).orange

  // After the gulls, nothing more happens to an orange that's held.
  wait(55s)
  expect tab.is_visible("{expected.total_coat()} mm of coat")
  expect tab.is_visible("{expected.total_of(:snow)} mm of snow left")
  expect tab.texts(css(".forecast > *"))[..3] == ["No more hazards", "The picnic", too_bruised]
  expect not tab.has_text(css(".gauge"), "Aim for") and tab.count(css(".readiness")) == 0
  wait_for_picnic(tab)

  expect_cutaway_of(tab, expected)
  expect tab.is_visible("48% fresh, in 79 mm of coat") and expected.total_of(:snow) > 0
  expect ribbons_won(tab).is_empty() and tab.is_visible(too_bruised)

  // Space is still down, and letting go of it mustn't press anything.
  tab.key_up("space")
  expect tab.is_visible("Roll again")
}

test "the cutaway tells all four materials apart, and the run is saved under its own trail" {
  set_time_limit(5m)
  expected = follow(Trail.north_face.route(), []).orange

  // If a change to the trail makes this false, find another run that arrives with them all.
  expect Material.all.all(material => expected.total_of(material) > 0)

  tab = start_run(:north_face, held_by: :space)
  wait(55s)
  wait_for_picnic(tab)
  expect_cutaway_of(tab, expected)
  expect tab.texts(css(".opener"))[..2]
    == ["The Serac 1 blow stopped", "The Long Drop 1 blow stopped"]

  tab.key_up("space")
  tab.click("Choose a trail")
  expect tab.texts(css(".best")) == ["{100 - expected.total_bruise()}%"]
  expect tab.count(css(".trail:nth-child(3) .best")) == 1
}

test "an orange that's never held is bare marmalade, and the next one starts fresh" {
  set_time_limit(5m)
  tab = start_run(:goat_track)
  earlier_best = `{"bests":{"goat_track":{"ribbons":["chilled"],"freshness":72}}}`
  tab.store(:local, "logbook", earlier_best)
  wait(55s)
  wait_for_picnic(tab)
  expect not tab.is_visible("Your best on this trail")
  expect tab.stored(:local, "logbook") == earlier_best
  expect tab.texts(css("h1")) == ["Marmalade"]
  expect tab.count(css("td", text: "bare peel")) == 8

  // Each blow does its force less the peel's 5. There are five brambles, and four gulls.
  recaps = tab.texts(css(".encounters small"))
  expect recaps[..2] == ["−16, needed more snow", "−28, needed more snow"]
  expect recaps[3..] == ["−{5 * 19}, needed more sand", "−{4 * 22}, needed more sand"]

  tab.resize(360, 700)
  expect not tab.overflows_horizontally(css(".backdrop"))
  tab.click("Roll again")
  expect tab.texts(css(".freshness")) == ["100% fresh"] and tab.is_visible("In 50 m")
}

test "doing what the guide says wins the ribbons, which are still there after a reload" {
  set_time_limit(10m)
  tab = start_run(:goat_track)
  follow_hints(tab, 200ms, () => {})
  expect ribbons_won(tab) == ["Flawless", "Easy peeler", "Still chilled"]
  expect ribbons_marked_new(tab) == ribbons_won(tab)
  expect tab.is_visible("Not a mark on it") and tab.is_visible("Your best on this trail")
  tab.reload()
  expect tab.texts(css(".best")) == ["100%"]
  expect tab.count(css(".trail:first-child .rosette.won")) == 3
  expect tab.count(css(".rosette.won")) == 3
}

test "an orange that's never held wins nothing, though it's the trail's best so far" {
  set_time_limit(5m)
  tab = open_game()
  play_trail(tab, :goat_track)
  expect tab.is_visible("0% fresh, in 0 mm of coat")
  expect tab.count(css(".rosette[aria-label$='not won']")) == 3 and ribbons_won(tab).is_empty()
  expect tab.is_visible(too_bruised) and tab.is_visible("Your best on this trail")
  tab.click("Choose a trail")
  expect records(tab) == ["0%", "", ""]
}

test "an orange that's fresh enough is still advised about its coat, after the last hazard" {
  set_time_limit(5m)
  tab = start_run(:millstream, held_by: :space)
  wait(62s)
  expect tab.is_visible("Aim for 16 mm or less") and not tab.is_visible(too_bruised)
  expect tab.texts(css(".readiness:not(.ready)")) == ["67 mm of coat"]
  wait_for_picnic(tab)
  expect ribbons_won(tab) == ["Still chilled"] and not tab.is_visible(too_bruised)
}

test "a first ribbon is new and a first finish is the best, but not the second time" {
  set_time_limit(5m)
  tab = open_game()
  play_trail(tab, :millstream, held_by: :space)
  expect tab.is_visible("74% fresh, in 67 mm of coat") and ribbons_won(tab) == ["Still chilled"]
  expect ribbons_marked_new(tab) == ["Still chilled"] and tab.is_visible("Your best on this trail")

  tab.click("Choose a trail")
  play_trail(tab, :millstream, held_by: :space)
  expect tab.is_visible("74% fresh, in 67 mm of coat") and ribbons_won(tab) == ["Still chilled"]
  expect ribbons_marked_new(tab).is_empty() and not tab.is_visible("Your best on this trail")
}

test "a worse run adds its ribbon to a Flawless, and takes nothing from any trail" {
  set_time_limit(5m)
  tab = open_game()
  millstream = `"millstream":{"ribbons":["flawless"],"freshness":100}`
  north_face = `"north_face":{"ribbons":["easy_peeler"],"freshness":61}`
  tab.store(:local, "logbook", `{"bests":{` + millstream + "," + north_face + "}}")
  play_trail(tab, :millstream, held_by: :space)
  expect ribbons_won(tab) == ["Still chilled"] and ribbons_marked_new(tab) == ["Still chilled"]
  expect not tab.is_visible("Your best on this trail")

  expected: List<Text> = ["", "100%, Flawless, Still chilled", "61%, Easy peeler"]
  tab.click("Choose a trail")
  expect records(tab) == expected
  tab.reload()
  expect records(tab) == expected
}

test "a ribbon that was saved at 0%, before ribbons needed freshness, is kept" {
  set_time_limit(5m)
  tab = open_game()
  tab.store(:local, "logbook", `{"bests":{"millstream":{"ribbons":["easy_peeler"],"freshness":0}}}`)
  tab.reload()
  expect records(tab) == ["", "0%, Easy peeler", ""]
  play_trail(tab, :millstream, held_by: :space)
  tab.click("Choose a trail")
  expect records(tab) == ["", "74%, Easy peeler, Still chilled", ""]
}

test "what another tab saves during a run is kept, even if this one hasn't heard of it" {
  set_time_limit(5m)
  tab = start_run(:millstream, held_by: :space)
  wait(55s)
  theirs = `{"bests":{"millstream":{"ribbons":["chilled","easy_peeler"],"freshness":60}}}`
  tab.store(:local, "logbook", theirs, is_heard: false)
  wait_for_picnic(tab)
  expect ribbons_marked_new(tab).is_empty() and tab.is_visible("Your best on this trail")
  tab.reload()
  expect records(tab) == ["", "74%, Easy peeler, Still chilled", ""]
}

test "one damaged entry empties the logbook, and the next finish puts its text aside" {
  set_time_limit(5m)
  tab = open_game()
  sound = `"north_face":{"ribbons":["chilled"],"freshness":72}`
  damaged = `{"bests":{` + sound + `,"millstream":{"ribbons":[],"freshness":720}}}`
  tab.store(:local, "logbook", damaged)
  tab.reload()
  expect records(tab) == ["", "", ""] and tab.stored(:local, "logbook") == damaged
  play_trail(tab, :goat_track)
  tab.click("Choose a trail")
  expect records(tab) == ["0%", "", ""] and tab.stored(:local, "logbook.unread") == damaged
}

fn stage_color(tab: BrowserTab, x: F64, y: F64) -> (Int, Int, Int) {
  color = tab.color_at(css("#stage"), x, y)
  (color.r, color.g, color.b)
}

const blanket_red = (0xe0, 0x47, 0x3a)
const blanket_pink = (0xf4, 0xa3, 0x97)
const parasol_red = (0xe8, 0x50, 0x3c)

// Finds the picnic by its colors, and not by the camera's figures.
fn expect_picnic_beside_panel(tab: BrowserTab, width: Int, height: Int) {
  tab.resize(width, height)
  wait(1s)
  panel = tab.bounding_box(css(".finish"))
  expect is_inside(panel, width, height) and not tab.overflows_horizontally(css(".finish"))

  var hem = F64(height) / 2.0 + 150.0
  while not [blanket_red, blanket_pink].has(stage_color(tab, F64(width) * 0.22, hem)) { hem -= 3.0 }

  // The blanket's front row has 17 red checks, 30 units apart, and the first begins 15 units in.
  stride = F64(width) / 400.0
  places = List.filled_by(400, at => F64(at) * stride).filter(x => x < panel.x)
  reds = places.filter(x => stage_color(tab, x, hem - 2.0) == blanket_red)
  checks = reds.filter(x => not reds.any(other => x - 1.5 * stride < other < x))
  expect checks.size == 17
  unit = (checks[16] - checks[0]) / 480.0
  (line, ground) = (checks[0] - 15.0 * unit, hem - 21.0 * unit)
  expect line > 0.0

  // The parasol's tip reaches furthest toward the panel.
  expect stage_color(tab, line + 495.0 * unit, ground - 220.0 * unit) == parasol_red
  expect line + 520.0 * unit < panel.x

  // Behind the orange there's only the sea, which has more green in it than red.
  expect places.filter(x => line + 60.0 * unit < x < line + 160.0 * unit).any(x => {
    (red, green, _) = stage_color(tab, x, ground - 30.0 * unit)
    red > green + 45
  })
}

test "a large window shows the orange, its picnic and the whole panel" {
  set_time_limit(5m)
  (trail, holder) = each<(Trail, Holder?)>((:goat_track, none), (:millstream, :space))
  tab = open_game()
  play_trail(tab, trail, held_by: holder)
  for (width, height) in [(1280, 800), (1920, 1080), (1280, 1600), (2560, 800)] {
    expect_picnic_beside_panel(tab, width, height)
  }
}

test "the panel still fits beside the picnic when the orange has dozens of layers" {
  set_time_limit(5m)
  tab = start_run(:north_face)

  // A search for the most layers found these half seconds of holding and letting go, in turn.
  for at, halves in [1, 1, 7, 3, 5, 4, 8, 2, 7, 2, 2, 3, 13, 1, 12, 2, 4, 1, 10, 1, 4, 5, 24] {
    if at % 2 == 0 { tab.key_down("space") } else { tab.key_up("space") }
    wait(500ms * halves)
  }

  wait_for_picnic(tab)
  expect tab.count(css(".layers li")) >= 32
  expect_picnic_beside_panel(tab, 1280, 800)
  expect_to_reach(tab, ".blows tbody tr", all_blows(tab).sum(blows => blows.size))
}

test "a phone on its side shows the whole cutaway and the buttons, and scrolls to the rest" {
  set_time_limit(5m)
  (trail, holder, hazards) =
    each<(Trail, Holder?, Int)>((:goat_track, none, 5), (:millstream, :space, 6))
  tab = open_game()
  tab.resize(800, 370)
  play_trail(tab, trail, held_by: holder)

  for (width, height) in [(800, 370), (640, 320)] {
    tab.resize(width, height)
    wait(1s)
    expect not tab.overflows_horizontally(css(".backdrop"))

    var seen = Set<Int>()
    for _ in 0..30 {
      picture = tab.bounding_box(css(".section"))
      expect is_above_buttons(tab, picture, width) and picture.height >= 200.0
      for button in ["Roll again", "Choose a trail"] {
        expect is_inside(tab.bounding_box(button), width, height)
      }

      for index, box in tab.bounding_boxes(css("tbody tr, .encounter")) {
        if is_above_buttons(tab, box, width) and not box.overlaps(picture) { seen.add(index) }
      }

      tab.scroll_by(css(".section"), 0.0, 40.0)
    }

    expect seen.size == 8 + hazards
    tab.scroll_by(css(".section"), 0.0, -2000.0)
  }
}

test "a hazard opens to list its blows, and they add up to the cutaway's bruises" {
  set_time_limit(5m)
  tab = open_game()
  play_trail(tab, :millstream, held_by: :space)
  expect tab.is_visible("74% fresh, in 67 mm of coat")
  expect tab.is_visible("The Millstream, in 65.2 seconds")
  expect blows_at(tab, "The Rapids") == held_through_the_rapids
  expect_blows_to_add_up(tab)

  // The keyboard opens and closes one too.
  opener = css(".encounters > li:first-child .opener")
  tab.focus(opener)
  tab.press("space")
  expect tab.attribute(opener, "aria-expanded") == "true"
  expect tab.texts(css(".blows th"))
    == ["Side", "Layers, from the peel out", "Protection", "Force", "Bruise"]
  tab.press("enter")
  expect tab.attribute(opener, "aria-expanded") == "false" and tab.count(css(".blows")) == 0
}

// Opens every hazard, and scrolls from top to bottom. Each of `targets` has to come wholly into
// view.
fn expect_to_reach(tab: BrowserTab, targets: Str, count: Int) {
  for hazard in tab.texts(css(".opener strong")) { tab.click(css(".opener strong", text: hazard)) }
  for (width, height) in [(360, 700), (800, 370), (1280, 800)] {
    tab.resize(width, height)
    tab.scroll_by(css(".backdrop"), 0.0, -9000.0)
    expect not tab.overflows_horizontally(css(".backdrop"))

    var seen = Set<Int>()
    for _ in 0..30 {
      (list, picture) = (tab.bounding_box(css(".encounters")), tab.bounding_box(css(".section")))
      for index, box in tab.bounding_boxes(css(targets)) {
        expect box.x > list.x - 1.0 and box.x + box.width < list.x + list.width + 1.0
        is_clear = is_above_buttons(tab, box, width) and not box.overlaps(picture)
        if is_clear and is_inside(box, width, height) { seen.add(index) }
      }

      if seen.size == count { break }
      tab.scroll_by(css(".backdrop"), 0.0, F64(height) / 2.0)
    }

    expect seen.size == count
  }
}

test "a bare orange's blows are all listed, and can be reached in any window" {
  set_time_limit(5m)
  tab = open_game()
  play_trail(tab, :goat_track)
  expect blows_at(tab, "The Cornice") == ["7 | bare peel | 5 | 21 | 16"]
  expect blows_at(tab, "The Scree") == [4, 8, 5, 7].map(side => "{side} | bare peel | 5 | 20 | 15")
  expect_blows_to_add_up(tab)

  // Beside the blows, there's a button for each of the five hazards, and one for the home stretch.
  expect_to_reach(tab, ".blows tbody tr, .retry, .report > button", (1 + 1 + 4 + 5 + 4) + 5 + 1)
}

test "a hazard whose every rock was hopped says so, closed or open" {
  set_time_limit(5m)
  tab = start_run(:north_face)

  // A search found these tenths of a second of letting go and holding, in turn, to clear the Teeth.
  for at, tenths in [185, 2, 4, 2, 2, 1, 5, 2, 2, 2, 350] {
    if at % 2 == 1 { tab.key_down("space") } else if at > 0 { tab.key_up("space") }
    wait(100ms * tenths)
  }

  wait_for_picnic(tab)
  expect tab.texts(css(".opener"))[2] == "The Teeth Cleared"
  expect blows_at(tab, "The Teeth").is_empty()
}

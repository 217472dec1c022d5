// The finish's picture and table of each side's layers and bruise.
import test_tabs { BrowserTab, css, wait }
import ./helpers/expected { too_bruised }
import ./helpers/player { start_run, wait_for_picnic }
import ./helpers/readings { color_in_section, ribbons_won }
import ./rules/material { Material }
import ./rules/orange { Orange }
import ./rules/presses { follow }
import ./rules/trails { Trail }

with test_tabs

table painted(material: Material?) -> (Int, Int, Int) {
  some(:snow) => (0xf6, 0xfb, 0xff)
  some(:mud)  => (0x5e, 0x3d, 0x29)
  some(:clay) => (0xc0, 0x60, 0x3a)
  some(:sand) => (0xf2, 0xd1, 0x84)
  none        => (0x66, 0x78, 0x8f)
}

// Reads a side's listed layers back into a stack, and checks the swatch beside each.
fn listed_stack(tab: BrowserTab, side: Int) -> List<Material> {
  items = "tbody tr:nth-child({side}) li"
  var stack = List<Material>()
  for at, layer in tab.texts(css(items)) {
    (amount, some(label)) = layer.cut_text(" mm ") else panic("a layer has no thickness")
    material =
      Material.all.first_where(known => known.label == label) else panic("unknown material")
    stack.grow_by(amount.to_int() else panic("a thickness isn't a number"), material)

    (red, green, blue) = painted(material)
    style = tab.attribute(css("{items}:nth-child({at + 1}) .swatch"), "style") else ""
    expect style.contains("background-color: rgb({red}, {green}, {blue})")
  }

  stack
}

fn expect_cutaway_of(tab: BrowserTab, expected: Orange) {
  for index, side in expected.sides {
    expect listed_stack(tab, index + 1) == side.stack
    for at in 0..10 {
      expect color_in_section(tab, index + 1, 52.0 + 5.5 * (F64(at) + 0.5))
        == painted(side.stack.get(at))
    }

    // A bruise darkens the peel, which is otherwise at full red.
    expect (color_in_section(tab, index + 1, 49.5).0 < 200) == (side.bruise > 0)
  }

  bruises = expected.sides.map(side => if side.bruise == 0 { "none" } else { "{side.bruise}" })
  expect tab.texts(css("tbody td:last-child")) == bruises
  expect tab.texts(css(".totals"))
    == ["{100 - expected.total_bruise()}% fresh, in {expected.total_coat()} mm of coat"]
}

test "the cutaway lists and draws every millimeter and bruise that the orange arrived with" {
  set_time_limit(5m)
  tab = start_run(:goat_track, held_by: :space)
  expected = follow(Trail.goat_track.route(), []).orange

  // After the gulls, nothing more happens to an orange that's held.
  wait(55s)
  expect tab.is_visible("{expected.total_coat()} mm of coat")
  expect tab.is_visible("{expected.total_of(:snow)} mm of snow left")
  expect tab.texts(css(".forecast > *"))[..3] == ["No more hazards", "The picnic", too_bruised]
  expect not tab.has_text(css(".gauge"), "Aim for") and tab.count(css(".readiness")) == 0
  wait_for_picnic(tab)

  expect_cutaway_of(tab, expected)
  expect tab.is_visible("48% fresh, in 79 mm of coat") and expected.total_of(:snow) > 0
  expect ribbons_won(tab).is_empty() and tab.is_visible(too_bruised)

  // Space is still down, and letting go of it mustn't press anything.
  tab.key_up("space")
  expect tab.is_visible("Roll again")
}

test "the cutaway tells all four materials apart, and the run is saved under its own trail" {
  set_time_limit(5m)
  expected = follow(Trail.north_face.route(), []).orange

  // If a change to the trail makes this false, find another run that arrives with them all.
  expect Material.all.all(material => expected.total_of(material) > 0)

  tab = start_run(:north_face, held_by: :space)
  wait(55s)
  wait_for_picnic(tab)
  expect_cutaway_of(tab, expected)
  expect tab.texts(css(".opener"))[..2]
    == ["The Serac 1 blow stopped", "The Long Drop 1 blow stopped"]

  tab.key_up("space")
  tab.click("Choose a trail")
  expect tab.texts(css(".best")) == ["{100 - expected.total_bruise()}%"]
  expect tab.count(css(".trail:nth-child(3) .best")) == 1
}

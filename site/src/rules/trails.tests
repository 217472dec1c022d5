import ./material { Material }
import ./orange { side_count }
import ./presses { follow, play }
import ./run { Change, Event, Run }
import ./verdict { encounters, ribbons_won_by }

// Where to let go and press again, to win every ribbon.
pub table winning_switches(trail: Trail) -> List<F64> {
  :goat_track => [4500.0, 6400.0, 9950.0, 11850.0, 16200.0]
  :millstream => [2300.0, 2380.0, 3700.0, 4800.0, 7950.0, 9100.0, 11600.0, 11750.0, 13190.0, 13200.0, 14950.0, 16150.0, 17900.0]
  :north_face => [3100.0, 4200.0, 6650.0, 8000.0, 10600.0, 11350.0, 13600.0, 14950.0, 17200.0]
}

test "every trail can be run for all three ribbons" {
  trail = each(Trail.all)
  expect ribbons_won_by(follow(trail.route(), winning_switches(trail)).orange).size == 3
}

test "no trail can be won by holding all the way, or by never holding" {
  route = each(Trail.all).route()
  expect follow(route, []).orange.freshness() < 80
  expect follow(route, [-1.0]).orange.freshness() == 0
}

test "a hint owns up to the melting where a held orange first loses snow to it" {
  route = Trail.goat_track.route()
  var run = Run(route), has_melted = false
  while not has_melted {
    has_melted = run.step(route, true).any(event => event.change == :melted)
  }

  expect route.span_at(run.body.x).stretch.hint.contains("melts")
}

test "each hazard's share of the bruising is reported once" {
  route = each(Trail.all).route()
  run = follow(route, if each(true, false) { [] } else { [-1.0] })
  report = encounters(route, run.knocks)
  expect report.sum(encounter => encounter.bruise()) == run.orange.total_bruise()
  expect report.sum(encounter => encounter.blows.size) == run.knocks.size
}

test "however a trail is played, each cliff, bramble and gull strikes once" (spells: List<u8>) {
  route = each(Trail.all).route()
  run = play(route, spells, (_, _, _) => {})
  for hazard in route.spans.filter_map(span => span.stretch.hazard) {
    placed = (route.cliffs + route.obstacles).count(obstacle => obstacle.hazard == hazard)
    blows = run.knocks.count(knock => knock.hazard == hazard)
    expect placed > 0 and (if hazard.kind == :rocks { blows <= placed } else { blows == placed })
  }
}

test "however a trail is played, the report lists every blow in order, with the coat that it met" (
  spells: List<u8>,
) {
  route = each(Trail.all).route()
  run = play(route, spells, (before, after, events) => {
    for knock in after.knocks[before.knocks.size..] {
      // Unless the side also rolled or landed in this step, it was as the last step left it.
      if events.first_where(event => event.side == knock.side)?.change is some(:struck(_, _)) {
        expect knock.stack == before.orange.sides[knock.side].stack
      }
    }
  })

  hazards = route.spans.filter_map(span => span.stretch.hazard)
  expect run.knocks.all(knock => hazards.count(hazard => hazard == knock.hazard) == 1)
  listed = encounters(route, run.knocks).flat_map(encounter => encounter.blows)
  expect listed == run.knocks
  for index, side in run.orange.sides {
    expect listed.filter(knock => knock.side == index).sum(knock => knock.impact.bruise)
      == side.bruise
  }
}

test "however a trail is played, a side touches the ground only if it's the lowest" (
  spells: List<u8>,
) {
  route = each(Trail.all).route()
  _ = play(route, spells, (before, run, _) => {
    body = run.body
    if not body.is_grounded { return }

    // The center is a radius from the slope, and a side's coat adds 2.2 units a millimeter to that.
    slope = route.slope_at(body.x)
    height = (route.level_at(body.x) - body.y) / slope.hypot(1.0)
    down = body.side_down(route)
    radii = [7, 0, 1].map(turn => 26.0 + 2.2 * F64(before.orange.sides[(down + turn) % 8].depth()))
    expect radii.any(radius => radius < height + 0.001)
      and radii.any(radius => radius > height - 0.001)

    // A side spans 45 degrees, and the cosine of half of that is 0.9239.
    direction = body.direction_of(down)
    expect (direction.sin() - slope * direction.cos()) / slope.hypot(1.0) > 0.9238

    // A rolling orange skips no side, and never turns back to gather twice.
    if before.body.is_grounded {
      expect (down - before.body.side_down(route)).floor_mod(side_count) is 0 | 7
    }
  })
}

// Whether an event's words fit what became of its side, if it was that side's only one in a step.
fn tells_of(change: Change, was: [Material], now: [Material]) -> Bool {
  match change {
    :gathered(material) => now.size > was.size and now.last() == some(material)
    :washed(material) => now.size < was.size and was.last() == some(material)
    :baked => was.last() == some(Material.mud) and now.last() == some(Material.clay)
    :melted => now.size == was.size - 1 and was.last() == some(Material.snow)
    :bounced(impact) | :struck(_, impact) => impact.chipped == was.last()
  }
}

test "the page is told of all that happens to a side, and of nothing else" (spells: List<u8>) {
  route = each(Trail.all).route()
  _ = play(route, spells, (before, run, events) => {
    for index, side in run.orange.sides {
      was = before.orange.sides[index]
      changes = events.filter(event => event.side == index).map(event => event.change)
      if changes.is_empty() { expect side == was }
      if changes is [change] { expect tells_of(change, was.stack, side.stack) }
    }

    expect events.filter(event => event.change is :struck(_, _))
      == run.knocks[before.knocks.size..].map(knock => Event {
        side: knock.side,
        change: :struck(knock.hazard, knock.impact),
      })
  })
}

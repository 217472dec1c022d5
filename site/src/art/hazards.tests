import ../rules/presses { play }
import ../rules/run { Run }
import ../rules/trails { Trail }

// How far the orange's surface is from a rock as it's drawn, which is negative if they overlap, and
// the direction from the orange's center to the nearest part of that rock.
fn gap_to_rock(run: Run, route: Route, index: Int) -> (F64, F64) {
  rock_x = route.obstacles[index].x
  (x, y) = (run.body.x - rock_x, run.body.y - route.level_at(rock_x))
  outline = rock_outline(index)
  var distance = 1e9, direction = 0.0
  for corner in 1..outline.size {
    (from, to) = (outline[corner - 1], outline[corner])
    (across, down) = (to.0 - from.0, to.1 - from.1)
    along = ((x - from.0) * across + (y - from.1) * down) / (across * across + down * down)
    share = along.clamp(0.0, 1.0)
    (dx, dy) = (mix(from.0, to.0, share) - x, mix(from.1, to.1, share) - y)
    if dx.hypot(dy) < distance {
      distance = dx.hypot(dy)
      direction = dy.atan2(dx)
    }
  }

  (distance - run.body.radius_toward(run.orange, direction), direction)
}

// A rock is jagged and a coat is stepped, so the picture may be out by half the fruit's radius.
const leeway = 13.0

test "however a trail is played, a rock strikes just if it's seen to touch, and on that side" (
  spells: List<u8>,
) {
  route = each(Trail.all).route()
  var struck = Set<Int>(), sunk_into = Set<Int>()
  _ = play(route, spells, (before, run, _) => {
    for index, obstacle in route.obstacles {
      if obstacle.hazard.kind != :rocks or (obstacle.x - run.body.x).abs() > 100.0 { continue }
      if gap_to_rock(run, route, index).0 < -leeway { sunk_into.add(index) }
    }

    for knock in run.knocks[before.knocks.size..] {
      if knock.hazard.kind != :rocks { continue }

      // An orange that's on the ground within two radii of a rock has no room left to hop it.
      index = before.obstacles_passed
      (gap, direction) = gap_to_rock(run, route, index)
      is_too_late = run.body.is_grounded and 0.0 < route.obstacles[index].x - run.body.x < 52.0
      expect gap < leeway or is_too_late
      expect (run.body.direction_of(knock.side) - direction).cos() > 0.5
      struck.add(index)
    }
  })

  for index in sunk_into { expect struck.has(index) }
}

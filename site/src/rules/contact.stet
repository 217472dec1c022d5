// When a rock, a bramble or a gull meets the orange, and where.
import math { pi }
import ./body { Body, fruit_radius }
import ./orange { Orange, SideIndex }
import ./route { Obstacle, Route }

// Whatever it wears, an orange runs into a bramble, or rolls into a rock, this far from its middle.
const lead = fruit_radius * 1.6

// To a hopping orange, a rock is a ball of about the size that it's drawn.
const rock_radius = 22.0

pub type Contact = not_yet | touching | cleared

pub fn contact_with(obstacle: Obstacle, body: Body, orange: Orange, route: Route) -> Contact {
  kind = obstacle.hazard.kind
  if kind == :rocks and not is_rolling_toward(obstacle, body) {
    return contact_in_hop(obstacle, body, orange, route)
  }

  if body.x + (if kind == :gulls { 0.0 } else { lead }) < obstacle.x { return :not_yet }
  if body.clearance(route, orange) > kind.reach { :cleared } else { :touching }
}

pub fn side_facing(obstacle: Obstacle, body: Body, route: Route) -> SideIndex {
  body.side_toward(point_of_impact(obstacle, body, route))
}

// The direction from the orange's center to where an obstacle hits it.
fn point_of_impact(obstacle: Obstacle, body: Body, route: Route) -> F64 {
  match obstacle.hazard.kind {
    :drop => pi / 2.0
    :rocks if is_rolling_toward(obstacle, body) => pi / 4.0
    :rocks => {
      (across, down) = way_to_rock(obstacle, body, route)
      down.atan2(across)
    }
    :brambles => 0.0
    :gulls => -pi / 2.0
  }
}

fn is_rolling_toward(rock: Obstacle, body: Body) -> Bool { body.is_grounded and body.x < rock.x }

// A hop can come down on any part of a rock, so it's a danger until the fruit is right past it.
fn contact_in_hop(rock: Obstacle, body: Body, orange: Orange, route: Route) -> Contact {
  (across, down) = way_to_rock(rock, body, route)
  radius = body.radius_toward(orange, down.atan2(across))
  if across.hypot(down) <= radius + rock_radius { return :touching }
  if body.x - fruit_radius > rock.x + rock_radius { :cleared } else { :not_yet }
}

// From the orange's center to the rock's.
fn way_to_rock(rock: Obstacle, body: Body, route: Route) -> (F64, F64) {
  top = route.level_at(rock.x) - rock.hazard.kind.reach
  (rock.x - body.x, top + rock_radius - body.y)
}

// What the orange will meet next.
import ./route { Obstacle, Route }
import ./run { Run }
import ./stretch { Hazard }

const units_per_meter = 40.0

pub data Forecast { hazard: Hazard, meters: Int }

// A drop stays in the forecast until the orange has landed.
pub fn forecast(run: Run, route: Route) -> Forecast? {
  if run.falling_from is some(hazard) { return Forecast { hazard, meters: 0 } }

  cliff = route.cliffs.first_where(cliff => cliff.x >= run.body.x)
  next = try nearer(cliff, route.obstacles.get(run.obstacles_passed))
  start = route.span_at(next.x).from
  meters = ((start - run.body.x) / units_per_meter).ceil().to_int_clamped(0, 99999)
  Forecast { hazard: next.hazard, meters }
}

fn nearer(first: Obstacle?, second: Obstacle?) -> Obstacle? {
  one = first else return second
  other = second else return first
  if one.x <= other.x { one } else { other }
}

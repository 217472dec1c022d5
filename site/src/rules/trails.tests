import ./run { Run }
import ./verdict { encounters, ribbons_won_by }

// Starts with the button held, and lets go or presses again at each of these places.
pub fn follow(route: Route, switches: [F64]) -> Run {
  var run = Run(route)
  while not run.has_arrived(route) {
    _ = run.step(route, switches.count(x => x <= run.body.x) % 2 == 0)
  }

  run
}

// Where to let go and press again, to win every ribbon.
pub table winning_switches(trail: Trail) -> List<F64> {
  :goat_track => [4500.0, 6400.0, 9950.0, 11850.0, 16200.0]
  :millstream => [2300.0, 2380.0, 3700.0, 4800.0, 7950.0, 9100.0, 11600.0, 11750.0, 13190.0, 13200.0, 14950.0, 16150.0, 17900.0]
  :north_face => [3100.0, 4200.0, 6650.0, 8000.0, 10600.0, 11350.0, 13600.0, 14950.0, 17200.0]
}

test "every trail can be run for all three ribbons" {
  trail = each(Trail.all)
  expect ribbons_won_by(follow(trail.route(), winning_switches(trail)).orange).size == 3
}

test "no trail can be won by holding all the way, or by never holding" {
  route = each(Trail.all).route()
  expect follow(route, []).orange.freshness() < 80
  expect follow(route, [-1.0]).orange.freshness() == 0
}

test "each hazard's share of the bruising is reported once" {
  route = each(Trail.all).route()
  run = follow(route, if each(true, false) { [] } else { [-1.0] })
  report = encounters(route, run.knocks)
  expect report.sum(encounter => encounter.bruise) == run.orange.total_bruise()
  expect report.sum(encounter => encounter.blows) == run.knocks.size
}

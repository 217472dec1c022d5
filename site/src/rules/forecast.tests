import ./presses { is_held_in }
import ./trails { Trail }

test "every blow comes from the hazard that was forecast, however the orange is played" (
  holds: List<Bool>,
) {
  route = each(Trail.all).route()
  var run = Run(route)
  while not run.has_arrived(route) {
    expected = forecast(run, route)
    knocks_before = run.knocks.size
    _ = run.step(route, is_held_in(run, holds))
    for knock in run.knocks[knocks_before..] { expect expected?.hazard == some(knock.hazard) }
  }

  expect forecast(run, route) is none
}

test "the distance is to the start of the hazard" {
  route = Trail.goat_track.route()
  first = forecast(Run(route), route) else panic("the trail has hazards")
  expect (first.hazard.name, first.meters) == ("The Cornice", 50)
}

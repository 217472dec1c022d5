// Ways to press the button all the way down a route, for any test that plays one.
import ./route { Route }
import ./run { Event, Run }

// This is about a third of a second, which is less than a hop's 55 steps, so the button can change
// both in the air and on the ground. It's prime, so that the changes don't keep time with the hops.
const steps_per_hold = 37

// The button follows `holds`, over and over, and with none it stays down. This goes by the run's
// own clock, so a run that goes back gets the same presses again.
pub fn is_held_in(run: Run, holds: [Bool]) -> Bool {
  holds.get(run.steps / steps_per_hold % max(holds.size, 1)) else true
}

// Starts with the button held, and lets go or presses again at each of these places.
pub fn follow(route: Route, switches: [F64]) -> Run {
  var run = Run(route)
  while not run.has_arrived(route) {
    _ = run.step(route, switches.count(x => x <= run.body.x) % 2 == 0)
  }

  run
}

// Plays a trail with the button held and let go in turn, for each of these counts of steps, over
// and over. `watch` is given the run before and after each step, and that step's events.
pub fn play(route: Route, spells: [u8], watch: fn(Run, Run, [Event])) -> Run {
  var run = Run(route), spell = 0
  while not run.has_arrived(route) {
    for _ in 0..=Int(spells.get(spell % max(spells.size, 1)) else 0) {
      before = copy run
      events = run.step(route, spells.is_empty() or spell % 2 == 0)
      watch(before, run, events)
    }

    spell += 1
  }

  run
}

// One orange's way down: its run, and the marks that it has left to go back to.
import ./forecast { forecast }
import ./route { Route }
import ./run { Event, Run }
import ./stretch { Hazard }

// The whole run, at the instant that the gauge began to name `hazard`. With none, that's the
// picnic.
pub data Mark { run: Run, hazard: Hazard? }

fn Mark.of(run: Run, route: Route) -> Mark { Mark { run, hazard: hazard_ahead(run, route) } }

fn hazard_ahead(run: Run, route: Route) -> Hazard? { forecast(run, route)?.hazard }

pub type Descent {
  pub readonly run: Run,
  // The first is the summit's.
  pub readonly marks: List<Mark>,
}
  claim not @marks.is_empty()

pub fn Descent.new(route: Route) -> Descent {
  run = Run(route)
  Descent { run, marks: [Mark.of(run, route)] }
}

fn Descent.latest_mark(self) -> read Mark { @marks[@marks.size - 1] }

pub fn Descent.step(edit self, route: Route, is_held: Bool) -> List<Event> {
  events = @run.step(route, is_held)
  if hazard_ahead(@run, route) != @latest_mark().hazard { @marks.push(Mark.of(@run, route)) }
  events
}

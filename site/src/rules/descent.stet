// One orange's way down: its run, and the marks that it has left to go back to.
import ./forecast { forecast }
import ./route { Route }
import ./run { Event, Run }
import ./stretch { Hazard }

// Going back passes over a mark that's less than two seconds behind.
const least_steps_back = 240

// The whole run, at the instant that the gauge began to name `hazard`. With none, that's the
// picnic.
pub data Mark { run: Run, hazard: Hazard? }

fn Mark.of(run: Run, route: Route) -> Mark { Mark { run, hazard: hazard_ahead(run, route) } }

fn hazard_ahead(run: Run, route: Route) -> Hazard? { forecast(run, route)?.hazard }

pub type Descent {
  pub readonly run: Run,
  // The first is the summit's.
  pub readonly marks: List<Mark>,
  pub readonly is_practice: Bool = false,
}
  claim not @marks.is_empty()

pub fn Descent.new(route: Route) -> Descent {
  run = Run(route)
  Descent { run, marks: [Mark.of(run, route)] }
}

fn Descent.latest_mark(self) -> read Mark { @marks[@marks.size - 1] }

pub fn Descent.step(edit self, route: Route, is_held: Bool) -> List<Event> {
  events = @run.step(route, is_held)
  if hazard_ahead(@run, route) != @latest_mark().hazard { @marks.push(Mark.of(@run, route)) }
  events
}

// The number of the mark that "Go back" leads to.
pub fn Descent.mark_behind(self) -> Int {
  @marks.find_last_where(mark => @run.steps - mark.run.steps >= least_steps_back) else 0
}

// Going back to the summit is starting over, so that run counts.
pub fn Descent.go_back_to(edit self, index: Int) {
  require 0 <= index < @marks.size

  @marks.truncate(index + 1)
  @run = @marks[index].run
  @is_practice = index > 0
}

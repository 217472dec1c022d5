// One orange's way down: its run, and the marks that it has left to go back to.
import ./forecast { forecast }
import ./route { Route }
import ./run { Event, Run }
import ./stretch { Hazard }
import ./verdict { Encounter }

// Going back passes over a mark that's less than two seconds behind.
const least_steps_back = 240

// A pass is shown for three seconds.
const steps_to_show_pass = 360

// The whole run, at the instant that the gauge began to name `hazard`. With none, that's the
// picnic.
pub data Mark { run: Run, hazard: Hazard? }

fn Mark.of(run: Run, route: Route) -> Mark { Mark { run, hazard: hazard_ahead(run, route) } }

fn hazard_ahead(run: Run, route: Route) -> Hazard? { forecast(run, route)?.hazard }

// The bruising from one time through a hazard, and from the time before, if there was one.
pub data Pass { hazard: Hazard, bruise: Int, earlier_bruise: Int?, at_step: Int }

pub type Descent {
  pub readonly run: Run,
  // The first is the summit's.
  pub readonly marks: List<Mark>,
  pub readonly is_practice: Bool = false,
  latest_pass: Pass? = none,
  // The bruising from the last pass of each hazard, by its name. This outlasts going back.
  last_bruises: Map<Text, Int> = Map(),
}
  claim not @marks.is_empty()

pub fn Descent.new(route: Route) -> Descent {
  run = Run(route)
  Descent { run, marks: [Mark.of(run, route)] }
}

fn Descent.latest_mark(self) -> read Mark { @marks[@marks.size - 1] }

pub fn Descent.step(edit self, route: Route, is_held: Bool) -> List<Event> {
  events = @run.step(route, is_held)
  named = @latest_mark().hazard
  if hazard_ahead(@run, route) != named {
    if named is some(passed) { @note_pass(passed) }
    @marks.push(Mark.of(@run, route))
  }

  events
}

fn Descent.note_pass(edit self, hazard: Hazard) {
  bruise = Encounter.of(hazard, @run.knocks).bruise()
  earlier_bruise = @last_bruises.get(hazard.name)
  @latest_pass = Pass { hazard, bruise, earlier_bruise, at_step: @run.steps }
  @last_bruises[hazard.name] = bruise
}

pub fn Descent.pass_to_show(self) -> Pass? {
  pass = try @latest_pass
  if @is_practice and @run.steps - pass.at_step < steps_to_show_pass { pass } else { none }
}

pub fn Pass.describe(self) -> Text {
  now = "{@hazard.name}: {bruising(@bruise)}"
  if @earlier_bruise is some(earlier) { "{now}, was {bruising(earlier)}" } else { now }
}

fn bruising(bruise: Int) -> Text {
  if bruise == 0 { "unbruised" } else { "−{bruise}" }
}

// The number of the mark that "Go back" leads to.
pub fn Descent.mark_behind(self) -> Int {
  @marks.find_last_where(mark => @run.steps - mark.run.steps >= least_steps_back) else 0
}

// The number of the mark that belongs to a hazard, or with none, to the picnic.
pub fn Descent.mark_for(self, hazard: Hazard?) -> Int? {
  @marks.find_where(mark => mark.hazard == hazard)
}

// Going back to the summit is starting over, so that run counts.
pub fn Descent.go_back_to(edit self, index: Int) {
  require 0 <= index < @marks.size

  @marks.truncate(index + 1)
  @run = @marks[index].run
  @is_practice = index > 0
  @latest_pass = none
  if index == 0 { @last_bruises = Map() }
}

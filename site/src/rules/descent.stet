// One orange's way down: its run, and the marks that it has left to go back to.
import ./body { steps_per_second }
import ./forecast { forecast }
import ./route { Route }
import ./run { Event, Run }
import ./stretch { Hazard }
import ./verdict { Encounter }

// Going back passes over a mark that's less than this far behind.
pub const least_seconds_back = 2
const least_steps_back = least_seconds_back * steps_per_second

// A pass is shown for three seconds.
const steps_to_show_pass = 3 * steps_per_second

// The whole run, at the instant that the gauge began to name `hazard`. With none, that's the
// picnic.
pub data Mark { run: Run, hazard: Hazard? }

fn Mark.of(run: Run, route: Route) -> Mark { Mark { run, hazard: hazard_ahead(run, route) } }

fn hazard_ahead(run: Run, route: Route) -> Hazard? { forecast(run, route)?.hazard }

// The bruising from one time through a hazard, and from the time before, if there was one.
pub data Pass { hazard: Hazard, bruise: Int, earlier_bruise: Int?, at_step: Int }

pub type Descent {
  pub readonly run: Run,
  // The first is the summit's.
  pub readonly marks: List<Mark>,
  pub readonly is_practice: Bool = false,
  latest_pass: Pass? = none,
  // The bruising from the last pass of each hazard, by its name. This outlasts going back.
  last_bruises: Map<Text, Int> = Map(),
}
  claim not @marks.is_empty()

pub fn Descent.new(route: Route) -> Descent {
  claim result.marks.size == 1 and identical(result.marks[0].run, result.run)
  claim identical(result.run, Run(route)) and not result.is_practice

  run = Run(route)
  Descent { run, marks: [Mark.of(run, route)] }
}

fn Descent.latest_mark(self) -> read Mark { @marks[@marks.size - 1] }

spec fn stepped(run: Run, route: Route, is_held: Bool) -> Run {
  var next = run
  _ = next.step(route, is_held)
  next
}

pub fn Descent.step(edit self, route: Route, is_held: Bool) -> List<Event> {
  // The run goes on from itself and the button alone, so marks and practice can't affect it.
  claim identical(@run, stepped(old @run, route, is_held))

  // A mark is left just when the gauge moves on, and holds the whole run. No other mark changes.
  claim if hazard_ahead(@run, route) == (old self).latest_mark().hazard {
    @marks.size == old @marks.size
  } else {
    @marks.size == old @marks.size + 1 and identical(@latest_mark().run, @run)
  }

  claim every at in 0..old @marks.size { identical(@marks[at], old @marks[at]) }
  claim @latest_mark().hazard == hazard_ahead(@run, route)

  // Practice lasts all the way down, and nothing but going back begins it.
  claim @is_practice == old @is_practice

  events = @run.step(route, is_held)
  named = @latest_mark().hazard
  if hazard_ahead(@run, route) != named {
    if named is some(passed) { @note_pass(passed) }
    @marks.push(Mark.of(@run, route))
  }

  events
}

fn Descent.note_pass(edit self, hazard: Hazard) {
  bruise = Encounter.of(hazard, @run.knocks).bruise()
  earlier_bruise = @last_bruises.get(hazard.name)
  @latest_pass = Pass { hazard, bruise, earlier_bruise, at_step: @run.steps }
  @last_bruises[hazard.name] = bruise
}

pub fn Descent.pass_to_show(self) -> Pass? {
  pass = try @latest_pass
  if @is_practice and @run.steps - pass.at_step < steps_to_show_pass { pass } else { none }
}

pub fn Pass.describe(self) -> Text {
  now = "{@hazard.name}: {bruising(@bruise)}"
  if @earlier_bruise is some(earlier) { "{now}, was {bruising(earlier)}" } else { now }
}

fn bruising(bruise: Int) -> Text {
  if bruise == 0 { "unbruised" } else { "−{bruise}" }
}

// The number of the mark that "Go back" leads to.
pub fn Descent.mark_behind(self) -> Int {
  // It's the latest that's 2 seconds behind, at 120 steps a second, or else the summit's.
  claim 0 <= result < @marks.size
  claim result == 0 or @marks[result].run.steps + 2 * 120 <= @run.steps
  claim every later in result + 1..@marks.size { @marks[later].run.steps + 2 * 120 > @run.steps }

  @marks.find_last_where(mark => @run.steps - mark.run.steps >= least_steps_back) else 0
}

// The number of the mark that belongs to a hazard, or with none, to the picnic.
pub fn Descent.mark_for(self, hazard: Hazard?) -> Int? {
  @marks.find_where(mark => mark.hazard == hazard)
}

// Going back to the summit is starting over, so that run counts.
pub fn Descent.go_back_to(edit self, index: Int) {
  require 0 <= index < @marks.size

  // The run is restored exactly, and just the later marks are forgotten.
  claim identical(@run, old @marks[index].run)
  claim @marks.size == index + 1
  claim every at in 0..=index { identical(@marks[at], old @marks[at]) }

  // No run counts that began anywhere but at the summit.
  claim @is_practice == (index != 0)

  @marks.truncate(index + 1)
  @run = @marks[index].run
  @is_practice = index > 0
  @latest_pass = none
  if index == 0 { @last_bruises = Map() }
}

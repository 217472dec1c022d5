// The game in progress, and the clock that drives it.
import storage
import ./art/effects { Effects }
import ./art/paint { mix }
import ./hold
import ./rules/body { Body, step_seconds }
import ./rules/descent { Descent }
import ./rules/logbook { Gains, Logbook, Result }
import ./rules/slip { Undoable }
import ./rules/stretch { Hazard }
import ./rules/trails { Trail }
import ./sound

const summit_eye_level = -130.0

pub type Phase = choosing | rolling | paused | arrived

pub var phase = Phase.choosing
pub var trail = Trail.goat_track
pub live route = @trail.route()
var undoable = Undoable(Trail.goat_track.route())
pub live descent = @undoable.descent
pub live can_undo = @undoable.can_undo()
pub live run = @descent.run
pub var effects = Effects()

live saved = storage.slot("logbook", Logbook {})
pub live logbook = @saved.value
pub var gains = Gains {}

// Frames don't line up with steps, so the orange is drawn partway from its last place to its new
// one.
var previous_body = @run.body
var unspent_seconds = 0.0

// The height that the camera looks at, which follows the ground and not every bounce.
pub var eye_level = summit_eye_level

// What a frame shows that isn't in the run, such as the rocks that have been smashed.
data Frame { effects: Effects, previous_body: Body, unspent_seconds: F64, eye_level: F64 }

var frame_before_slip: Frame? = none

// Goes back to the summit, with a new orange.
pub fn choose(chosen: Trail) {
  get_ready.stop()
  @trail = chosen
  @undoable = Undoable(@route)
  @effects = Effects()
  @previous_body = @run.body
  @unspent_seconds = 0.0
  @eye_level = summit_eye_level
  @phase = :choosing
}

pub fn start() {
  sound.wake()
  choose(@trail)
  roll()
}

fn roll() {
  @phase = :rolling
  hold.give_all_to_run()
}

pub fn pause() {
  if @phase == :rolling { @phase = :paused }
}

pub fn resume() {
  if @phase != :paused { return }
  roll()
  get_ready()
}

pub fn go_back() { go_back_to(@descent.mark_behind()) }

// With no hazard, it's the home stretch that's tried again.
pub fn try_again(hazard: Hazard?) {
  go_back_to(@descent.mark_for(hazard) else panic("a finished run has left every mark"))
}

fn go_back_to(mark: Int) {
  if not @can_undo {
    @frame_before_slip = Frame {
      effects: @effects,
      previous_body: @previous_body,
      unspent_seconds: @unspent_seconds,
      eye_level: @eye_level,
    }
  }

  @undoable.go_back_to(mark, @route)
  @effects.go_back_to(@run)
  @previous_body = @run.body
  @unspent_seconds = 0.0
  @eye_level = wanted_eye_level()
  roll()
  get_ready()
}

pub fn undo() {
  if not @undoable.undo() { return }

  frame = @frame_before_slip else panic("going back keeps the frame that it left")
  @effects = frame.effects
  @previous_body = frame.previous_body
  @unspent_seconds = frame.unspent_seconds
  @eye_level = frame.eye_level
  roll()
  get_ready()
}

// The orange waits while this runs, so that the player can take hold again before it bounces.
pub action get_ready() {
  restart if running

  await sleep(1s)
}

pub fn advance(seconds: F64) {
  if @phase is :choosing | :paused or get_ready.running { return }

  @unspent_seconds += seconds
  while @unspent_seconds >= step_seconds {
    @unspent_seconds -= step_seconds
    step()
  }

  @effects.advance(seconds)
  follow_orange(seconds)
  if @phase == :rolling and @run.has_arrived(@route) and @run.body.speed < 8.0 { @phase = :arrived }
}

fn step() {
  had_arrived = @run.has_arrived(@route)
  @previous_body = @run.body
  for event in @undoable.step(@route, hold.is_held) {
    @effects.show(event, @run)
    sound.play_event(event, @run.orange.sides[event.side].depth())
  }

  // The result is saved on the line, in case the player starts over before the orange has stopped.
  if not had_arrived and @run.has_arrived(@route) { cross_the_line() }
}

fn cross_the_line() {
  if @descent.is_practice {
    @gains = Gains {}
    sound.play_fanfare(0)
  } else {
    enter_in_logbook(@descent)
  }
}

fn enter_in_logbook(counted: Descent) {
  proved require not counted.is_practice

  (finished, outcome) = (@trail, Result.of(counted.run.orange))
  @gains = @saved.change(book => book.enter(finished, outcome))
  sound.play_fanfare(outcome.ribbons.size)
}

fn follow_orange(seconds: F64) {
  @eye_level = mix(wanted_eye_level(), @eye_level, (-7.0 * seconds).exp())
}

fn wanted_eye_level() -> F64 {
  body = shown_body()
  min(@route.level_at(body.x) - 40.0, body.y + 150.0)
}

pub fn shown_body() -> Body {
  (from, to) = (@previous_body, @run.body)
  share = @unspent_seconds / step_seconds
  Body {
    ..to,
    x: mix(from.x, to.x, share),
    y: mix(from.y, to.y, share),
    angle: mix(from.angle, to.angle, share),
  }
}

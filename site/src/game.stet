// The game in progress, and the clock that drives it.
import ./frame { Frame }
import ./hold
import ./rules/slip { Undoable }
import ./rules/stretch { Hazard }
import ./rules/trails { Trail }
import ./rules/verdict { ribbons_won_by }
import ./saving
import ./sound

pub type Phase = choosing | rolling | paused | arrived

pub var phase = Phase.choosing
pub var trail = Trail.goat_track
pub live route = @trail.route()
var undoable = Undoable(Trail.goat_track.route())
pub live descent = @undoable.descent
pub live can_undo = @undoable.can_undo()
pub live run = @descent.run

pub var frame = Frame.at_summit(@run)

// An undo brings this back, as `undoable` does the descent.
var frame_before_slip: Frame? = none

// Goes back to the summit, with a new orange.
pub fn choose(chosen: Trail) {
  get_ready.stop()
  @trail = chosen
  @undoable = Undoable(@route)
  @frame = Frame.at_summit(@run)
  @phase = :choosing
}

pub fn start() {
  sound.wake()
  choose(@trail)
  roll()
}

fn roll() {
  @phase = :rolling
  hold.give_all_to_run()
}

pub fn pause() {
  if @phase == :rolling { @phase = :paused }
}

pub fn resume() {
  if @phase != :paused { return }
  roll()
  get_ready()
}

pub fn go_back() { go_back_to(@descent.mark_behind()) }

// With no hazard, it's the home stretch that's tried again.
pub fn try_again(hazard: Hazard?) {
  go_back_to(@descent.mark_for(hazard) else panic("a finished run has left every mark"))
}

fn go_back_to(mark: Int) {
  if not @can_undo { @frame_before_slip = @frame }
  @undoable.go_back_to(mark, @route)
  @frame.go_back_to(@run, @route)
  roll()
  get_ready()
}

pub fn undo() {
  if not @undoable.undo() { return }

  @frame = @frame_before_slip else panic("going back keeps the frame that it left")
  roll()
  get_ready()
}

// The orange waits while this runs, so that the player can take hold again before it bounces.
pub action get_ready() {
  restart if running

  await sleep(1s)
}

pub fn advance(seconds: F64) {
  if @phase is :choosing | :paused or get_ready.running { return }

  @frame.add_time(seconds)
  while @frame.spend_step(@run) { step() }
  @frame.follow(@run, @route, seconds)
  if @phase == :rolling and @run.has_arrived(@route) and @run.body.has_stopped() {
    @phase = :arrived
  }
}

fn step() {
  had_arrived = @run.has_arrived(@route)
  for event in @undoable.step(@route, hold.is_held) {
    @frame.show(event, @run)
    sound.play_event(event, @run.orange.sides[event.side].depth())
  }

  // The result is saved on the line, in case the player starts over before the orange has stopped.
  if not had_arrived and @run.has_arrived(@route) { cross_the_line() }
}

fn cross_the_line() {
  saving.note_finish(@trail, @descent)
  sound.play_fanfare(if @descent.is_practice { 0 } else { ribbons_won_by(@run.orange).size })
}

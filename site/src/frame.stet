// What's drawn that isn't in the run. None of it can affect the run.
import ./art/effects { Effects }
import ./art/paint { mix }
import ./rules/body { Body, step_seconds }
import ./rules/route { Route }
import ./rules/run { Event, Run }

const summit_eye_level = -130.0

pub type Frame {
  // The chips in the air, and the rocks that have been smashed.
  pub readonly effects: Effects,
  // Frames don't line up with steps, so the orange is drawn partway from its last place to its new
  // one, by the time that's left over.
  previous_body: Body,
  unspent_seconds: F64 = 0.0,
  // The height that the camera looks at, which follows the ground and not every bounce.
  pub readonly eye_level: F64,
}

pub fn Frame.at_summit(run: Run) -> Frame {
  Frame { effects: Effects(), previous_body: run.body, eye_level: summit_eye_level }
}

// The camera jumps straight to the mark.
pub fn Frame.go_back_to(edit self, run: Run, route: Route) {
  @effects.go_back_to(run)
  self = Frame {
    effects: @effects,
    previous_body: run.body,
    eye_level: wanted_eye_level(run.body, route),
  }
}

pub fn Frame.add_time(edit self, seconds: F64) { @unspent_seconds += seconds }

// Returns true if there was time for `run` to take a step, which it then has to take.
pub fn Frame.spend_step(edit self, run: Run) -> Bool {
  if @unspent_seconds < step_seconds { return false }

  @unspent_seconds -= step_seconds
  @previous_body = run.body
  true
}

pub fn Frame.show(edit self, event: Event, run: Run) { @effects.show(event, run) }

// Moves the effects and the camera on, once the run has taken its steps.
pub fn Frame.follow(edit self, run: Run, route: Route, seconds: F64) {
  @effects.advance(seconds)
  @eye_level = mix(wanted_eye_level(@shown_body(run), route), @eye_level, (-7.0 * seconds).exp())
}

fn wanted_eye_level(body: Body, route: Route) -> F64 {
  min(route.level_at(body.x) - 40.0, body.y + 150.0)
}

pub fn Frame.shown_body(self, run: Run) -> Body {
  (from, to) = (@previous_body, run.body)
  share = @unspent_seconds / step_seconds
  Body {
    ..to,
    x: mix(from.x, to.x, share),
    y: mix(from.y, to.y, share),
    angle: mix(from.angle, to.angle, share),
  }
}

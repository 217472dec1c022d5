// How the orange moves. Nothing here can change its coat. Angles are in radians, clockwise from the
// direction of the sea.
import math { pi, tau }
import ./orange { Orange, SideIndex, side_count }
import ./route { Route }

// A step's length is fixed, so that a run goes the same way on every screen.
pub const steps_per_second = 120
pub const step_seconds = 1.0 / F64(steps_per_second)

pub const fruit_radius = 26.0
pub const units_per_millimeter = 2.2
pub const side_angle = tau / F64(side_count)

const gravity = 2400.0
const hop_seconds = 0.46
const drop_height = 210.0

// A coasting orange never quite gets down to 0, so under this speed it counts as having stopped.
const stopping_speed = 8.0

// Five sides to a hop brings all eight down in turn, as a star is drawn.
const hop_spin = 5.0 * side_angle / hop_seconds

pub data Body {
  x: F64 = 0.0,
  y: F64,
  speed: F64 = 0.0,
  fall_speed: F64 = 0.0,
  // At 0, the stalk's side is on top.
  angle: F64 = 0.0,
  spin: F64 = 0.0,
  is_grounded: Bool = false,
}

pub fn Body.above_summit(route: Route) -> Body { Body { y: route.level_at(0.0) - drop_height } }

pub fn Body.has_stopped(self) -> Bool { @speed < stopping_speed }

// Which way a side faces.
pub fn Body.direction_of(self, index: Int) -> F64 { @angle + F64(index) * side_angle - pi / 2.0 }

// Counts in sides, so 2.5 is the seam between sides 2 and 3.
fn Body.position_toward(self, direction: F64) -> F64 {
  ((direction + pi / 2.0 - @angle) / side_angle).floor_mod(F64(side_count))
}

pub fn Body.side_toward(self, direction: F64) -> SideIndex {
  @position_toward(direction).round().to_int_clamped(0, side_count) % side_count
}

pub fn Body.ground_direction(self, route: Route) -> F64 { pi / 2.0 + route.slope_at(@x).atan() }

pub fn Body.side_down(self, route: Route) -> SideIndex { @side_toward(@ground_direction(route)) }

// It blends from each side to the next, so a lopsided orange wobbles and doesn't jolt.
pub fn Body.radius_toward(self, orange: Orange, direction: F64) -> F64 {
  position = @position_toward(direction)
  before = position.floor().to_int_clamped(0, side_count - 1)
  from = F64(orange.sides[before].depth())
  to = F64(orange.sides[(before + 1) % side_count].depth())
  fruit_radius + (from + (to - from) * (position - F64(before))) * units_per_millimeter
}

// The y at which the orange would just touch the ground.
fn Body.resting_y(self, route: Route, orange: Orange) -> F64 {
  radius = @radius_toward(orange, @ground_direction(route))
  route.level_at(@x) - radius * route.slope_at(@x).hypot(1.0)
}

pub fn Body.clearance(self, route: Route, orange: Orange) -> F64 { @resting_y(route, orange) - @y }

// Moves on by one step, and returns true if the orange has just landed.
pub fn Body.advance(edit self, route: Route, orange: Orange, is_held: Bool) -> Bool {
  claim result == (@is_grounded and not old @is_grounded)

  // "Grounded" means that its surface is on the slope, and not just near it.
  claim if @is_grounded { identical(@y, @resting_y(route, orange)) }

  // An orange that's let go doesn't stay on the ground.
  claim is_held or not (@is_grounded and old @is_grounded)

  // One that's held hugs the slope, and leaves it only at a cliff.
  claim if is_held and old @is_grounded {
    @is_grounded == (route.cliff_between(old @x, @x) is none)
  }

  from = @x
  @speed += (@cruising_speed(route, is_held) - @speed) * 2.5 * step_seconds
  @x += @speed * step_seconds
  if not @is_grounded { return @fly(route, orange, is_held) }

  if not is_held {
    @leave_ground(route, gravity * hop_seconds / 2.0)
  } else if route.cliff_between(from, @x) is not none {
    @leave_ground(route, 0.0)
  } else {
    @roll(route, orange)
  }

  false
}

fn Body.cruising_speed(self, route: Route, is_held: Bool) -> F64 {
  if @x >= route.length { return 0.0 }

  // Hugging the slope gets more out of it than bouncing does.
  route.ground_at(@x).pace + route.slope_at(@x) * (if is_held { 260.0 } else { 140.0 })
}

fn Body.leave_ground(edit self, route: Route, lift: F64) {
  @is_grounded = false
  @fall_speed = route.slope_at(@x) * @speed - lift
  if lift > 0.0 { @spin = hop_spin }
}

fn Body.roll(edit self, route: Route, orange: Orange) {
  speed_along_slope = @speed * route.slope_at(@x).hypot(1.0)
  @spin = speed_along_slope / @radius_toward(orange, @ground_direction(route))
  @angle += @spin * step_seconds
  @y = @resting_y(route, orange)
}

fn Body.fly(edit self, route: Route, orange: Orange, is_held: Bool) -> Bool {
  @fall_speed += gravity * (if is_held { 1.5 } else { 1.0 }) * step_seconds
  @y += @fall_speed * step_seconds
  @angle += @spin * step_seconds
  floor = @resting_y(route, orange)
  if @y < floor { return false }

  // A thick side can swing down and brush the ground while the orange is still rising.
  @y = floor
  @is_grounded = @fall_speed > route.slope_at(@x) * @speed
  @is_grounded
}

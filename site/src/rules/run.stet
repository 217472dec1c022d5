// One trip down the mountain. This decides which side meets what, and side.stet what that does.
import ./body { Body, step_seconds }
import ./contact { contact_with, side_facing }
import ./material { Blow, Material }
import ./orange { Orange, SideIndex, side_count }
import ./route { Obstacle, Route }
import ./rulebook { Meeting, Skin, blow_from }
import ./side { Impact }
import ./stretch { Ground, Hazard, HazardKind }

part meetings

// An ordinary bounce chips the coat, and is too light to bruise even bare peel.
const bounce = Blow { kind: :thud, force: 4 }

// What happened to a side, for the page to show and sound.
pub type Change =
  | gathered(Material)
  | washed(Material)
  | baked
  | melted
  | bounced(Impact)
  | struck(Hazard, Impact)

pub data Event { side: SideIndex, change: Change }

// A blow from a hazard, which is kept for the report at the picnic. `stack` is the side's coat as
// the blow arrived.
pub data Knock { hazard: Hazard, side: SideIndex, stack: List<Material>, impact: Impact }

pub type Run {
  pub readonly body: Body,
  pub readonly orange: Orange = Orange.bare(),
  pub readonly knocks: List<Knock> = [],
  pub readonly steps: Int = 0,
  pub readonly obstacles_passed: Size = 0,
  // The cliff that the orange has gone over, until it lands.
  pub readonly falling_from: Hazard? = none,
  // A side meets the ground once in each turn, however many steps it stays down for.
  last_touched: SideIndex? = none,
  thaw: F64 = 0.0,
  next_to_thaw: SideIndex = 0,
}
  // Every point of every bruise came from a hazard's blow on that side, by which it exceeded the
  // protection there.
  claim every index in 0..side_count {
    @orange.sides[index].bruise == @knocks.sum(knock => knock.bruise_on(index))
  }
  claim every knock in @knocks {
    knock.impact.bruise == max(0, knock.hazard.force - knock.impact.protection)
  }
  // The protection that's given for a blow is that of the layers that are given for it.
  claim every knock in @knocks {
    knock.impact.protection
      == Skin { stack: knock.stack, bruise: 0 }.protection(knock.hazard.kind.blow)
  }

pub spec fn Knock.bruise_on(self, index: Int) -> Int {
  if @side == index { @impact.bruise } else { 0 }
}

pub fn Run.new(route: Route) -> Run {
  claim every side in result.orange.sides { side.stack.is_empty() and side.bruise == 0 }

  Run { body: Body.above_summit(route) }
}

pub fn Run.seconds(self) -> F64 { F64(@steps) * step_seconds }

pub fn Run.has_arrived(self, route: Route) -> Bool { @body.x >= route.length }

pub fn Run.step(edit self, route: Route, is_held: Bool) -> List<Event> {
  // Each side ends up exactly as the rulebook says, given what it met.
  claim if not (old self).has_arrived(route) {
    step = Step { before: old self, after: self, route, is_held }
    step.remembers_rightly() and every index in 0..side_count {
      @skin(index) == (old self).skin(index).after(step.meeting(index))
    }
  }

  // A blow is recorded only for a landing from a cliff, or for the next obstacle as it's passed.
  claim @knocks.starts_with(old @knocks)
  claim every at in old @knocks.size..@knocks.size {
    Step { before: old self, after: self, route, is_held }.explains(@knocks[at])
  }

  // The button reaches the orange: held, it hugs the slope, and let go, it doesn't stay down.
  claim if old @body.is_grounded and not (old self).has_arrived(route) {
    @body.is_grounded == (is_held and route.cliff_between(old @body.x, @body.x) is none)
  }

  // What the picnic shows is what crossed the line.
  claim if (old self).has_arrived(route) { identical(self, Run { ..old self, body: @body }) }

  // A side gains something only while it's held against the ground, and only what lies there.
  claim every index in 0..side_count {
    stack = @orange.sides[index].stack
    every at in old @orange.sides[index].stack.size..stack.size {
      is_held
        and @body.is_grounded
        and index == @body.side_down(route)
        and route.ground_at(@body.x).sticks == some(stack[at])
    }
  }

  // Nothing comes out from under something else. What stays keeps its place, though mud may bake.
  claim every index in 0..side_count {
    @orange.sides[index].keeps_order_of(old @orange.sides[index])
  }

  // Mud bakes only on a side that's held against hot slabs.
  claim every index in 0..side_count {
    (was, now) = (old @orange.sides[index].stack, @orange.sides[index].stack)
    is_on_slabs = is_held and @stands_on(index, route) and route.ground_at(@body.x) == :slabs
    is_on_slabs or every at in 0..min(was.size, now.size) { now[at] == was[at] }
  }

  // A side loses nothing unless it bounces, rolls in water or is struck by a hazard. Otherwise the
  // most that goes is a millimeter of uncovered snow, below the snow line.
  claim every index in 0..side_count {
    (was, now) = (old @orange.sides[index].stack, @orange.sides[index].stack)
    has_bounced = @stands_on(index, route) and not is_held and not old @body.is_grounded
    is_washed = @stands_on(index, route) and is_held and route.ground_at(@body.x) == :water
    is_struck = any at in old @knocks.size..@knocks.size { @knocks[at].side == index }
    may_melt = was.last() == some(Material.snow) and not (@body.x < route.snow_line)
    has_bounced or is_washed or is_struck or now.size >= was.size - (if may_melt { 1 } else { 0 })
  }

  // On the picnic blanket, the orange just rolls to a stop.
  if @has_arrived(route) {
    _ = @body.advance(route, @orange, true)
    return []
  }

  var events = List<Event>()
  @steps += 1
  has_landed = @move(route, is_held)
  if is_held and @body.is_grounded { @touch_ground(route, edit events) }
  if has_landed { @land(route, is_held, edit events) }
  @meet_obstacle(route, edit events)
  @warm(route.warmth_at(@body.x), edit events)
  events
}

// Returns true if the orange has just landed.
fn Run.move(edit self, route: Route, is_held: Bool) -> Bool {
  claim result == (@body.is_grounded and not old @body.is_grounded)
  claim @last_touched == (if @body.is_grounded { old @last_touched } else { none })

  from = @body.x
  has_landed = @body.advance(route, @orange, is_held)
  if route.cliff_between(from, @body.x) is some(cliff) { @falling_from = cliff }
  if not @body.is_grounded { @last_touched = none }
  has_landed
}

fn Run.touch_ground(edit self, route: Route, edit events: List<Event>) {
  claim every index in 0..side_count {
    was = (old self).skin(index)
    if index == @body.side_down(route)
        and old @last_touched != some(index)
        and @falling_from is none {
      @skin(index)
        == was.rolled_on(route.ground_at(@body.x), old @orange.sides[(index + 4) % 8].stack.size)
    } else {
      @skin(index) == was
    }
  }

  side = @body.side_down(route)
  if @last_touched == some(side) or @falling_from is not none { return }

  @last_touched = side
  if roll_on(edit @orange, side, route.ground_at(@body.x)) is some(change) {
    events.push(Event { side, change })
  }
}

fn roll_on(edit orange: Orange, index: SideIndex, ground: Ground) -> Change? {
  claim orange.sides[index].skin() == (old orange.sides[index]).skin()
    .rolled_on(ground, old orange.sides[(index + 4) % 8].stack.size)
  claim every other in 0..side_count {
    other == index or orange.sides[other] == old orange.sides[other]
  }

  if ground.sticks is some(material) {
    helping = orange.helping(index, material)
    added = orange.sides[index].gather(material, helping)
    return if added > 0 { :gathered(material) } else { none }
  }

  edit side = orange.sides[index]
  outermost = try side.outermost()
  if ground == :slabs and side.bake() { return :baked }
  if ground == :water and outermost != :clay and side.wear(2) > 0 { return :washed(outermost) }
  none
}

// A held orange settles without a bounce, unless it has fallen from a cliff.
fn Run.land(edit self, route: Route, is_held: Bool, edit events: List<Event>) {
  claim @falling_from is none
    and @knocks.size == old @knocks.size + (if old @falling_from is none { 0 } else { 1 })
  claim every index in 0..side_count {
    was = (old self).skin(index)
    if index == @body.side_down(route) and landing_blow(old @falling_from, is_held) is some(blow) {
      @skin(index) == was.struck(blow)
    } else {
      @skin(index) == was
    }
  }

  side = @body.side_down(route)
  if @falling_from.take() is some(cliff) {
    @suffer(cliff, side, edit events)
  } else if not is_held {
    events.push(Event { side, change: :bounced(@orange.sides[side].strike(bounce)) })
  }
}

fn Run.meet_obstacle(edit self, route: Route, edit events: List<Event>) {
  claim @knocks.starts_with(old @knocks) and @knocks.size <= old @knocks.size + 1
  claim every index in 0..side_count {
    is_struck = @knocks.size > old @knocks.size and @knocks[old @knocks.size].side == index
    is_struck or @skin(index) == (old self).skin(index)
  }

  obstacle = route.obstacles.get(@obstacles_passed) else return
  contact = contact_with(obstacle, @body, @orange, route)
  if contact == :not_yet { return }

  @obstacles_passed += 1
  if contact == :cleared { return }
  @suffer(obstacle.hazard, side_facing(obstacle, @body, route), edit events)
}

fn Run.suffer(edit self, hazard: Hazard, side: SideIndex, edit events: List<Event>) {
  // The layers and the protection that are recorded are what that side had as the blow arrived.
  claim @knocks.last()?.stack == some(old @orange.sides[side].stack)
  claim @knocks.last()?.impact.protection
    == some((old @orange.sides[side]).protection(hazard.kind.blow))

  stack = @orange.sides[side].stack
  impact = @orange.sides[side].strike(hazard.blow())
  @knocks.push(Knock { hazard, side, stack, impact })
  events.push(Event { side, change: :struck(hazard, impact) })
}

fn Run.warm(edit self, warmth: F64, edit events: List<Event>) {
  claim every index in 0..side_count {
    was = (old self).skin(index)
    is_warmed = index == old @next_to_thaw and is_thawing(old @thaw, warmth)
    @skin(index) == (if is_warmed { was.warmed() } else { was })
  }

  if warmth == 0.0 { return }

  @thaw += warmth * step_seconds
  if @thaw < 1.0 { return }

  @thaw -= 1.0
  side = @next_to_thaw
  @next_to_thaw = (side + 3) % side_count
  if @orange.sides[side].melt() { events.push(Event { side, change: :melted }) }
}

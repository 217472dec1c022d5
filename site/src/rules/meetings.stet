part of run

// Which side meets what in a step, as definitions for `Run.step`'s claims. They're never built.
spec data Step { before: Run, after: Run, route: Route, is_held: Bool }

spec fn Run.skin(self, index: SideIndex) -> Skin { @orange.sides[index].skin() }

spec fn Run.stands_on(self, index: Int, route: Route) -> Bool {
  @body.is_grounded and index == @body.side_down(route)
}

spec fn Step.has_landed(self) -> Bool { @after.body.is_grounded and not @before.body.is_grounded }

// The cliff that the orange has gone over since it last landed.
spec fn Step.cliff(self) -> Hazard? {
  crossed = @route.cliff_between(@before.body.x, @after.body.x)
  if crossed is none { @before.falling_from } else { crossed }
}

spec fn Step.is_rolling(self) -> Bool { @is_held and @after.body.is_grounded and @cliff() is none }

// A held orange settles without a bounce, unless it has fallen from a cliff.
spec fn landing_blow(falling_from: Hazard?, is_held: Bool) -> Blow? {
  if falling_from is some(cliff) { return blow_from(cliff) }
  if is_held { none } else { Blow { kind: :thud, force: 4 } }
}

// The rock, bramble or gull that struck. Whether one is within reach is left to the tests.
spec fn Step.obstacle(self) -> Obstacle? {
  falls = if @has_landed() and @cliff() is not none { 1 } else { 0 }
  if @after.knocks.size == @before.knocks.size + falls { return none }
  @route.obstacles.get(@before.obstacles_passed)
}

spec fn Step.side_facing(self, obstacle: Obstacle) -> Int {
  side_facing(obstacle, @after.body, @route)
}

spec fn Step.explains(self, knock: Knock) -> Bool {
  is_fall =
    @has_landed() and @cliff() == some(knock.hazard) and @after.stands_on(knock.side, @route)
  is_obstacle = @obstacle() is some(obstacle)
    and knock.hazard == obstacle.hazard
    and knock.side == @side_facing(obstacle)
    and @after.obstacles_passed == @before.obstacles_passed + 1
  is_fall or is_obstacle
}

spec fn is_thawing(thaw: F64, warmth: F64) -> Bool {
  warmth != 0.0 and not (thaw + warmth * step_seconds < 1.0)
}

spec fn Step.meeting(self, index: SideIndex) -> Meeting {
  is_down = @after.stands_on(index, @route)
  has_turned_down = is_down and @before.last_touched != some(index)
  warmth = @route.warmth_at(@after.body.x)
  Meeting {
    ground: if @is_rolling() and has_turned_down { @route.ground_at(@after.body.x) } else { none },
    opposite_depth: @before.skin((index + 4) % 8).stack.size,
    landing: if is_down and @has_landed() { landing_blow(@cliff(), @is_held) } else { none },
    obstacle: if @obstacle() is some(obstacle) and index == @side_facing(obstacle) {
      blow_from(obstacle.hazard)
    } else {
      none
    },
    is_warmed: index == @before.next_to_thaw and is_thawing(@before.thaw, warmth),
  }
}

// A side is remembered for as long as it stays down, and a cliff until the orange lands.
spec fn Step.remembers_rightly(self) -> Bool {
  touched = if not @after.body.is_grounded {
    none
  } else if @is_rolling() {
    some(@after.body.side_down(@route))
  } else {
    @before.last_touched
  }

  @after.last_touched == touched
    and @after.falling_from == (if @has_landed() { none } else { @cliff() })
}

import ./cutaway { layers_of }
import ./side { side_with }
import ./stretch { Stretch }

fn over(ground: Ground, length: F64) -> Stretch { Stretch { ground, length, slope: 0.2 } }

fn facing(kind: HazardKind, force: u8, length: F64) -> Stretch {
  Stretch { ground: :rock, length, slope: 0.2, hazard: Hazard { name: "Trouble", kind, force } }
}

// Holds the button until `release_at`, and then lets go.
fn descend(stretches: [Stretch], release_at: F64 = 1e9) -> Run {
  route = Route(stretches)
  var run = Run(route)
  while not run.has_arrived(route) { _ = run.step(route, run.body.x < release_at) }
  run
}

fn materials_on(run: Run) -> List<List<Material>> {
  run.orange.sides.map(side => layers_of(side.stack).map(layer => layer.material))
}

test "a short patch coats only the sides that rolled on it" {
  run = descend([over(:rock, 600.0), over(:sand, 50.0), over(:rock, 600.0)])
  expect 2 <= run.orange.total_coat() <= 3
  expect run.orange.sides.all(side => side.depth() <= 1)
}

test "bouncing gathers nothing, and never bruises" {
  run = descend([over(:snow, 900.0), over(:mud, 900.0), over(:sand, 900.0)], release_at: -1.0)
  expect run.orange == Orange.bare()
}

test "layers go on in the order of the ground, and hot slabs bake the mud" {
  run = descend([over(:snow, 700.0), over(:mud, 300.0), over(:slabs, 400.0), over(:sand, 400.0)])
  expect materials_on(run).all(layers => layers == [:snow, :clay, :sand])
}

test "bouncing takes the sand off before the mud" {
  run = descend([over(:mud, 500.0), over(:sand, 500.0), over(:boards, 1400.0)], release_at: 1000.0)
  expect materials_on(run).all(layers => layers == [:mud])
}

test "snow melts lower down, unless it's sealed" {
  expect descend([over(:snow, 700.0), over(:grass, 4000.0)]).orange.total_coat() == 0
  sealed = descend([over(:snow, 700.0), over(:mud, 300.0), over(:grass, 4000.0)])
  expect materials_on(sealed).all(layers => layers == [:snow, :mud])
}

test "water washes off wet mud, and leaves baked mud" {
  expect descend([over(:mud, 500.0), over(:water, 900.0)]).orange.total_coat() == 0
  baked = descend([over(:mud, 500.0), over(:slabs, 400.0), over(:water, 900.0)])
  expect materials_on(baked).all(layers => layers == [:clay])
}

test "a drop bruises one side of a bare orange, held or not" {
  release_at = each(-1.0, 1e9)
  run = descend([over(:rock, 600.0), facing(:drop, 25, 900.0)], release_at: release_at)
  expect run.orange.sides.map(side => side.bruise).sorted() == [0, 0, 0, 0, 0, 0, 0, 20]
}

test "snow cushions a drop, and sand doesn't" {
  expect descend([over(:snow, 1500.0), facing(:drop, 25, 900.0)]).orange.freshness() == 100
  expect descend([over(:sand, 1500.0), facing(:drop, 25, 900.0)]).orange.freshness() < 90
}

test "a rolling orange meets every rock, and a bouncing one clears some" {
  scree = [over(:rock, 600.0), facing(:rocks, 9, 1650.0), over(:rock, 200.0)]
  expect descend(scree).orange.freshness() == 100 - 10 * 4
  expect 0 < descend(scree, release_at: -1.0).knocks.size < 10
}

test "nothing bounces over brambles or gulls" {
  kind = each(HazardKind.brambles, HazardKind.gulls)
  thicket = [over(:rock, 600.0), facing(kind, 6, 710.0), over(:rock, 200.0)]
  expect descend(thicket, release_at: -1.0).knocks.size == 3
}

test "at the picnic the orange stops, and its coat and the clock stay as they were" {
  route = Route([over(:snow, 900.0), over(:sand, 300.0)])
  var run = Run(route)
  while not run.has_arrived(route) { _ = run.step(route, true) }
  arrived = run
  for _ in 0..600 { expect run.step(route, false).is_empty() }
  expect (run.orange, run.steps) == (arrived.orange, arrived.steps)
  expect run.body.speed < 1.0
}

test "a hazard strikes the side that faces it" {
  // These are the directions below, low in front, in front and above, with y running downward.
  (kind, across, down) = each(
    (HazardKind.drop, -0.2, 0.98),
    (HazardKind.rocks, 0.71, 0.71),
    (HazardKind.brambles, 1.0, 0.0),
    (HazardKind.gulls, 0.0, -1.0),
  )
  route = Route([over(:rock, 600.0), facing(kind, 9, 900.0)])
  var run = Run(route)
  while run.knocks.is_empty() { _ = run.step(route, true) }

  // A side spans 45 degrees, and the cosine of half of that is 0.92.
  direction = run.body.direction_of(run.knocks[0].side)
  expect direction.cos() * across + direction.sin() * down > 0.9
}

test "a bounce doesn't pick anything up, even for an instant" {
  route = Route([over(:sand, 900.0)])
  var run = Run(route)
  while not run.has_arrived(route) {
    for event in run.step(route, false) {
      expect event.change is :bounced(impact) and impact.chipped is none
    }
  }
}

// The snow at the far end keeps the air cold, so nothing melts on the way.
fn cold_route(ground: Ground) -> Route { Route([over(ground, 3000.0), over(:snow, 100.0)]) }

fn dropped_in(layers: [(Material, u8)], route: Route) -> Run {
  Run { ..Run(route), orange: Orange { sides: [side_with(layers); side_count] } }
}

// Goes by where each side points, and not by `side_down`. These routes fall 1 in 5.
fn lowest_side(body: Body) -> SideIndex {
  lowest = List.filled_by(side_count, index => index).max_by(index => {
    direction = body.direction_of(index)
    ((direction.sin() - 0.2 * direction.cos()) * 1e6).to_int_clamped()
  })

  lowest else panic("the orange has sides")
}

test "each bounce chips the side that lands, and no other" {
  (material, chip) =
    each((Material.snow, 3), (Material.mud, 4), (Material.clay, 4), (Material.sand, 6))
  route = cold_route(:boards)
  var run = dropped_in([(material, 10)], route), depths = [10; side_count]
  for _ in 0..12 {
    _ = run.step(route, false)
    while not run.body.is_grounded { _ = run.step(route, false) }
    lowest = lowest_side(run.body)
    depths[lowest] = max(0, depths[lowest] - chip)
    expect run.orange.sides.map(side => side.depth()) == depths[..]
  }
}

test "a held orange lands without a chip, from the balloon or from a bounce" {
  route = cold_route(:boards)
  var run = dropped_in([(:sand, 10)], route)
  for _ in 0..4 {
    while not run.body.is_grounded { expect run.step(route, true).is_empty() }
    expect run.orange.total_coat() == 80
    _ = run.step(route, false)
    expect not run.body.is_grounded
  }
}

// Holds the button until every side has been down once.
fn after_one_turn(layers: [(Material, u8)], ground: Ground) -> Orange {
  route = cold_route(ground)
  var run = dropped_in(layers, route), touched = Set<Int>()
  while touched.size < side_count {
    _ = run.step(route, true)
    if run.body.is_grounded { touched.add(run.body.side_down(route)) }
  }

  run.orange
}

test "a turn in water takes 2 mm off each side, and stops at the layer underneath" {
  material = each(Material.snow, Material.mud, Material.sand)
  washed = after_one_turn([(material, 7)], :water)
  expect washed.sides.all(side => side == side_with([(material, 5)]))
  rinsed = after_one_turn([(:sand, 3), (:clay, 1), (:snow, 2), (:sand, 1)], :water)
  expect rinsed.sides.all(side => side == side_with([(:sand, 3), (:clay, 1), (:snow, 2)]))
}

test "hot slabs are the only ground that bakes mud" {
  ground = each(Ground.all)
  expect after_one_turn([(:mud, 3)], ground).total_of(:clay)
    == (if ground == :slabs { 24 } else { 0 })
}

test "rolling on rock, grass or the boardwalk leaves a coat as it was" {
  ground = each(Ground.rock, Ground.grass, Ground.boards)
  material = each(Material.all)
  expect after_one_turn([(material, 5)], ground).sides
    .all(side => side == side_with([(material, 5)]))
}

test "warm air melts every side in turn, at about 4 mm a second over a whole route" {
  route = Route([over(:grass, 3000.0)])
  var run = dropped_in([(:snow, 10)], route)
  while not run.has_arrived(route) { _ = run.step(route, true) }
  melted = 80 - run.orange.total_coat()
  expect F64(melted).is_near(4.0 * run.seconds(), 2.0)
  expect run.orange.sides.all(side => 0 <= 10 - side.depth() - melted / side_count <= 1)
}

// Lets go ahead of a lone rock. Returns how near the orange's center came to the rock's foot, and
// the number of blows.
fn hop_at_rock(release_at: F64) -> (F64, Int) {
  route = Route([over(:rock, 600.0), facing(:rocks, 9, 170.0), over(:rock, 200.0)])
  rock_x = route.obstacles[0].x
  var run = Run(route), nearest = 1e9
  while not run.has_arrived(route) {
    _ = run.step(route, run.body.x < release_at)
    nearest = min(nearest, (run.body.x - rock_x).hypot(run.body.y - route.level_at(rock_x)))
  }

  (nearest, run.knocks.size)
}

test "a rock doesn't strike an orange that hops clean over it" {
  // The rock is 42 high, and the orange's radius is 26.
  (nearest, blows) = hop_at_rock(610.0)
  expect nearest > 42.0 + 26.0
  expect blows == 0
}

test "a rock strikes an orange that comes down on it" {
  (nearest, blows) = hop_at_rock(530.0)
  expect nearest < 27.0
  expect blows == 1
}

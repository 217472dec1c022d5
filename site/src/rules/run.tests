import ./cutaway { layers_of }
import ./stretch { Stretch }

fn over(ground: Ground, length: F64) -> Stretch { Stretch { ground, length, slope: 0.2 } }

fn facing(kind: HazardKind, force: u8, length: F64) -> Stretch {
  Stretch { ground: :rock, length, slope: 0.2, hazard: Hazard { name: "Trouble", kind, force } }
}

// Holds the button until `release_at`, and then lets go.
fn descend(stretches: [Stretch], release_at: F64 = 1e9) -> Run {
  route = Route(stretches)
  var run = Run(route)
  while not run.has_arrived(route) { _ = run.step(route, run.body.x < release_at) }
  run
}

fn materials_on(run: Run) -> List<List<Material>> {
  run.orange.sides.map(side => layers_of(side.stack).map(layer => layer.material))
}

test "a short patch coats only the sides that rolled on it" {
  run = descend([over(:rock, 600.0), over(:sand, 50.0), over(:rock, 600.0)])
  expect 2 <= run.orange.total_coat() <= 3
  expect run.orange.sides.all(side => side.depth() <= 1)
}

test "bouncing gathers nothing, and never bruises" {
  run = descend([over(:snow, 900.0), over(:mud, 900.0), over(:sand, 900.0)], release_at: -1.0)
  expect run.orange == Orange.bare()
}

test "layers go on in the order of the ground, and hot slabs bake the mud" {
  run = descend([over(:snow, 700.0), over(:mud, 300.0), over(:slabs, 400.0), over(:sand, 400.0)])
  expect materials_on(run).all(layers => layers == [:snow, :clay, :sand])
}

test "bouncing takes the sand off before the mud" {
  run = descend([over(:mud, 500.0), over(:sand, 500.0), over(:boards, 1400.0)], release_at: 1000.0)
  expect materials_on(run).all(layers => layers == [:mud])
}

test "snow melts lower down, unless it's sealed" {
  expect descend([over(:snow, 700.0), over(:grass, 4000.0)]).orange.total_coat() == 0
  sealed = descend([over(:snow, 700.0), over(:mud, 300.0), over(:grass, 4000.0)])
  expect materials_on(sealed).all(layers => layers == [:snow, :mud])
}

test "water washes off wet mud, and leaves baked mud" {
  expect descend([over(:mud, 500.0), over(:water, 900.0)]).orange.total_coat() == 0
  baked = descend([over(:mud, 500.0), over(:slabs, 400.0), over(:water, 900.0)])
  expect materials_on(baked).all(layers => layers == [:clay])
}

test "a drop bruises one side of a bare orange, held or not" {
  release_at = each(-1.0, 1e9)
  run = descend([over(:rock, 600.0), facing(:drop, 25, 900.0)], release_at: release_at)
  expect run.orange.sides.map(side => side.bruise).sorted() == [0, 0, 0, 0, 0, 0, 0, 20]
}

test "snow cushions a drop, and sand doesn't" {
  expect descend([over(:snow, 1500.0), facing(:drop, 25, 900.0)]).orange.freshness() == 100
  expect descend([over(:sand, 1500.0), facing(:drop, 25, 900.0)]).orange.freshness() < 90
}

test "a rolling orange meets every rock, and a bouncing one clears some" {
  scree = [over(:rock, 600.0), facing(:rocks, 9, 1650.0), over(:rock, 200.0)]
  expect descend(scree).orange.freshness() == 100 - 10 * 4
  expect 0 < descend(scree, release_at: -1.0).knocks.size < 10
}

test "nothing bounces over brambles or gulls" {
  kind = each(HazardKind.brambles, HazardKind.gulls)
  thicket = [over(:rock, 600.0), facing(kind, 6, 710.0), over(:rock, 200.0)]
  expect descend(thicket, release_at: -1.0).knocks.size == 3
}

test "at the picnic the orange stops, and its coat and the clock stay as they were" {
  route = Route([over(:snow, 900.0), over(:sand, 300.0)])
  var run = Run(route)
  while not run.has_arrived(route) { _ = run.step(route, true) }
  arrived = run
  for _ in 0..600 { expect run.step(route, false).is_empty() }
  expect (run.orange, run.steps) == (arrived.orange, arrived.steps)
  expect run.body.speed < 1.0
}

test "a hazard strikes the side that faces it" {
  // These are the directions below, low in front, in front and above, with y running downward.
  (kind, across, down) = each(
    (HazardKind.drop, -0.2, 0.98),
    (HazardKind.rocks, 0.71, 0.71),
    (HazardKind.brambles, 1.0, 0.0),
    (HazardKind.gulls, 0.0, -1.0),
  )
  route = Route([over(:rock, 600.0), facing(kind, 9, 900.0)])
  var run = Run(route)
  while run.knocks.is_empty() { _ = run.step(route, true) }

  // A side spans 45 degrees, and the cosine of half of that is 0.92.
  direction = run.body.direction_of(run.knocks[0].side)
  expect direction.cos() * across + direction.sin() * down > 0.9
}

test "a bounce doesn't pick anything up, even for an instant" {
  route = Route([over(:sand, 900.0)])
  var run = Run(route)
  while not run.has_arrived(route) {
    for event in run.step(route, false) {
      expect event.change is :bounced(impact) and impact.chipped is none
    }
  }
}

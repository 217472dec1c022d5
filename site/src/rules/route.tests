const ledge = Hazard { name: "Ledge", kind: :drop, force: 20 }
const stones = Hazard { name: "Stones", kind: :rocks, force: 10 }

fn sample() -> Route {
  Route([
    Stretch { ground: :snow, length: 1000.0, slope: 0.3 },
    Stretch { ground: :grass, length: 500.0, slope: 0.2, hazard: ledge },
    Stretch { ground: :rock, length: 400.0, slope: 0.2, hazard: stones },
    Stretch { ground: :boards, length: 1100.0, slope: 0.1 },
  ])
}

test "each stretch begins where the last one ends" {
  route = sample()
  expect route.length == 3000.0
  expect [-50.0, 999.0, 1000.0, 1500.0, 9000.0].map(x => route.ground_at(x))
    == [:snow, :snow, :grass, :rock, :boards]
}

test "a drop is one cliff, and rocks repeat along their stretch" {
  route = sample()
  expect route.cliffs.map(cliff => cliff.x) == [1000.0]
  expect route.obstacles.map(rock => rock.x) == [1582.5, 1777.5]
  expect (route.level_at(1000.01) - route.level_at(1000.0)).is_near(300.0, 0.1)
  expect route.slope_at(1000.0) < 0.5
}

test "a slope settles to its stretch's, and the ground is level beyond the end" {
  route = sample()
  expect route.slope_at(2800.0).is_near(0.1, 0.001)
  expect route.level_at(3100.0) == route.level_at(5000.0)
}

test "the air is warm only below the snow, and warmer lower down" {
  route = sample()
  expect route.warmth_at(999.0) == 0.0
  expect 0.0 < route.warmth_at(1000.0) < route.warmth_at(2000.0)
}

test "the snow line is below the last of the snow" {
  route = Route([Ground.snow, Ground.water, Ground.snow, Ground.grass].map(ground => {
    Stretch { ground, length: 500.0, slope: 0.2 }
  }))

  expect route.warmth_at(700.0) == 0.0 and route.warmth_at(1499.0) == 0.0
  expect route.warmth_at(1500.0) > 0.0
}

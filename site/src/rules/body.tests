import ./side { side_with }
import ./stretch { Hazard, Stretch }

fn ramp() -> Route {
  Route([Stretch { ground: :boards, length: 9000.0, slope: 0.2 }])
}

// Returns the side that was down at each landing.
fn travel(edit body: Body, route: Route, orange: Orange, is_held: Bool, steps: Int) -> List<Int> {
  var landings = List<Int>()
  for _ in 0..steps {
    if body.advance(route, orange, is_held) { landings.push(body.side_down(route)) }
    expect body.clearance(route, orange) > -2.0
  }

  landings
}

test "the sides are numbered clockwise from the top, and turn with the orange" {
  upright = Body { y: 0.0 }
  expect [-pi / 2.0, 0.0, pi / 2.0, pi].map(way => upright.side_toward(way)) == [0, 2, 4, 6]
  expect Body { y: 0.0, angle: pi / 2.0 }.side_toward(0.0) == 0
  expect upright.side_toward(-pi / 2.0 - 0.1) == 0
}

test "the side that's down is the nearest to the ground" (turn: u16) {
  route = ramp()
  body = Body { x: 500.0, y: 0.0, angle: F64(turn) / 100.0 }
  drop_of = List.filled_by(side_count, index => {
    direction = body.direction_of(index)
    direction.sin() - 0.2 * direction.cos()
  })

  expect drop_of.all(drop => drop <= drop_of[body.side_down(route)] + 0.001)
}

test "a held orange lands once, and then stays on the ground" {
  route = ramp()
  var body = Body.above_summit(route)
  expect travel(edit body, route, Orange.bare(), true, 600).size == 1
  expect body.is_grounded and body.clearance(route, Orange.bare()) == 0.0
}

test "a released orange comes down on all eight sides in turn" {
  route = ramp()
  var body = Body.above_summit(route)
  landings = travel(edit body, route, Orange.bare(), false, 900)
  expect Set.of(landings[4..12]).size == side_count
}

test "a lopsided orange rides up on its thick side" {
  var orange = Orange.bare()
  orange.sides[4] = side_with([(:clay, 10)])
  body = Body { y: 0.0 }
  expect body.radius_toward(orange, pi / 2.0).is_near(48.0, 0.001)
  expect body.radius_toward(orange, -pi / 2.0) == 26.0
}

test "holding on doesn't keep the orange from flying off a cliff" {
  ledge = Hazard { name: "Ledge", kind: :drop, force: 20 }
  route = Route([
    Stretch { ground: :rock, length: 600.0, slope: 0.2 },
    Stretch { ground: :rock, length: 3000.0, slope: 0.2, hazard: ledge },
  ])
  var body = Body.above_summit(route)
  expect travel(edit body, route, Orange.bare(), true, 600).size == 2
}

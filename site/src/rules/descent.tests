import ./trails { Trail }

// Plays on to the line. The button follows `holds`, over and over, by the run's own clock.
fn play_on(edit descent: Descent, route: Route, holds: [Bool]) {
  while not descent.run.has_arrived(route) {
    _ = descent.step(route, holds.get(descent.run.steps / 37 % max(holds.size, 1)) else true)
  }
}

fn played(route: Route, holds: [Bool]) -> Descent {
  var descent = Descent(route)
  play_on(edit descent, route, holds)
  descent
}

test "a held orange leaves the Millstream's first marks at 0, 5.5, 11.0 and 24.7 seconds" {
  marks = played(Trail.millstream.route(), []).marks[..4]
  expect marks.map(mark => "{mark.hazard?.name else ""} {mark.run.seconds().to_fixed(1)}")
    == ["The Icefall 0.0", "The Overhang 5.5", "The Rapids 11.0", "The Hedge 24.7"]
}

test "however a trail is played, each hazard and the picnic get one mark, ahead of their blows" (
  holds: List<Bool>,
) {
  route = each(Trail.all).route()
  descent = played(route, holds)
  hazards = route.spans.filter_map(span => span.stretch.hazard)
  expect descent.marks.map(mark => mark.hazard) == hazards.map(hazard => some(hazard)) + [none]
  for passed, mark in descent.marks {
    expect mark.run.knocks
      == descent.run.knocks.filter(knock => hazards[..passed].has(knock.hazard))
  }
}

import ./body { step_seconds }
import ./presses { is_held_in }
import ./trails { Trail }

fn play_on(edit descent: Descent, route: Route, holds: [Bool]) {
  while not descent.run.has_arrived(route) {
    _ = descent.step(route, is_held_in(descent.run, holds))
  }
}

fn played(route: Route, holds: [Bool]) -> Descent {
  var descent = Descent(route)
  play_on(edit descent, route, holds)
  descent
}

test "a held orange leaves the Millstream's first marks at 0, 5.5, 11.0 and 24.7 seconds" {
  marks = played(Trail.millstream.route(), []).marks[..4]
  expect marks.map(mark => "{mark.hazard?.name else ""} {mark.run.seconds().to_fixed(1)}")
    == ["The Icefall 0.0", "The Overhang 5.5", "The Rapids 11.0", "The Hedge 24.7"]
}

test "however a trail is played, each hazard and the picnic get one mark, ahead of their blows" (
  holds: List<Bool>,
) {
  route = each(Trail.all).route()
  descent = played(route, holds)
  hazards = route.spans.filter_map(span => span.stretch.hazard)
  expect descent.marks.map(mark => mark.hazard) == hazards.map(hazard => some(hazard)) + [none]
  for passed, mark in descent.marks {
    expect mark.run.knocks
      == descent.run.knocks.filter(knock => hazards[..passed].has(knock.hazard))
  }
}

expect F64(least_steps_back) * step_seconds == 2.0

test "a mark is gone back to once it's just 2 seconds behind, and not a step sooner" {
  route = Trail.millstream.route()
  var descent = Descent(route)
  expect descent.mark_behind() == 0
  while descent.marks.size < 3 { _ = descent.step(route, true) }
  for _ in 0..240 {
    expect descent.mark_behind() == 1
    _ = descent.step(route, true)
  }

  expect descent.mark_behind() == 2
}

test "whatever was tried in between, the same presses from a mark give the same finish" (
  holds: List<Bool>,
  detour: List<Bool>,
  choice: u8,
) {
  route = each(Trail.all).route()
  straight = played(route, holds)
  index = Int(choice) % straight.marks.size

  var descent = copy straight
  descent.go_back_to(index)
  play_on(edit descent, route, detour)
  descent.go_back_to(index)
  expect descent.marks == straight.marks[..index + 1]
  if index == 0 { expect descent == Descent(route) }

  play_on(edit descent, route, holds)
  expect (descent.run, descent.marks) == (straight.run, straight.marks)
  expect descent.is_practice == (index > 0) and not straight.is_practice
}

// Plays on until the gauge has moved on, and returns what's then shown.
fn pass_next(edit descent: Descent, route: Route, is_held: Bool) -> Text? {
  marks = descent.marks.size
  while descent.marks.size == marks { _ = descent.step(route, is_held) }
  descent.pass_to_show()?.describe()
}

test "a pass in practice is set against this orange's last, even one that was gone back over" {
  route = Trail.millstream.route()
  var descent = Descent(route)
  for _ in 0..3 { expect pass_next(edit descent, route, true) is none }

  descent.go_back_to(2)
  expect pass_next(edit descent, route, false) == "The Rapids: −70, was −11"
  descent.go_back_to(1)
  expect descent.pass_to_show() is none
  expect pass_next(edit descent, route, true) == "The Overhang: unbruised, was unbruised"
  expect pass_next(edit descent, route, true) == "The Rapids: −11, was −70"
  expect pass_next(edit descent, route, true) == "The Hedge: −12"

  // From the summit it's a new orange, which has never passed the Rapids.
  descent.go_back_to(0)
  expect pass_next(edit descent, route, true) is none
  descent.go_back_to(1)
  expect pass_next(edit descent, route, true) == "The Overhang: unbruised"
  expect pass_next(edit descent, route, true) == "The Rapids: −11"
}

test "however a trail is practiced, each pass is shown for just 3 seconds, the last one too" (
  holds: List<Bool>,
) {
  route = each(Trail.all).route()
  var descent = played(route, []), steps_shown = Map<Text, Int>()
  hazards = descent.marks.size - 1
  descent.go_back_to(1)
  while not descent.run.has_arrived(route) {
    _ = descent.step(route, is_held_in(descent.run, holds))
    if descent.pass_to_show() is some(pass) { steps_shown.get_or_insert(pass.hazard.name, 0) += 1 }
  }

  expect steps_shown.values() == List.filled(hazards - 1, 3 * 120)
}

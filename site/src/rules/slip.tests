import ./body { step_seconds }
import ./presses { is_held_in }
import ./trails { Trail }

expect F64(steps_to_undo) * step_seconds == 3.0

fn play_for(edit undoable: Undoable, route: Route, steps: Int, holds: [Bool] = []) {
  for _ in 0..steps {
    _ = undoable.step(route, is_held_in(undoable.descent.run, holds))
  }
}

fn play_to_the_line(edit undoable: Undoable, route: Route, holds: [Bool] = []) {
  while not undoable.descent.run.has_arrived(route) {
    play_for(edit undoable, route, 1, holds: holds)
  }
}

fn slip(edit undoable: Undoable, route: Route) {
  undoable.go_back_to(undoable.descent.mark_behind(), route)
}

fn held_for(route: Route, seconds: Int) -> Undoable {
  var undoable = Undoable(route)
  play_for(edit undoable, route, seconds * 120)
  undoable
}

test "a slip at 55 seconds goes back to 69 mm at the Harbor Gulls' mark, and undoing to 55 seconds" {
  route = Trail.millstream.route()
  var undoable = held_for(route, 55)
  slip(edit undoable, route)
  expect undoable.descent.marks.last()?.hazard?.name == "Harbor Gulls"
  expect undoable.descent.run.orange.total_coat() == 69
  expect undoable.undo() and undoable.descent.run.steps == 55 * 120
}

test "the offer lasts for just 3 seconds from the mark, which going back again starts afresh" {
  route = Trail.millstream.route()
  var undoable = held_for(route, 28)
  expect not undoable.can_undo()
  for _ in 0..each(1, 2) {
    slip(edit undoable, route)
    play_for(edit undoable, route, 359)
    expect undoable.can_undo()
  }

  play_for(edit undoable, route, 1)
  practice = copy undoable
  expect not undoable.undo() and undoable == practice and undoable.descent.is_practice
}

test "whatever follows a slip, one undo gives the finish that it would have had" (
  holds: List<Bool>,
  detour: List<Bool>,
  delays: List<u8>,
  moment: u16,
) {
  route = each(Trail.all).route()
  var straight = Undoable(route)
  play_for(edit straight, route, Int(moment) % (40 * 120), holds: holds)

  var slipped = copy straight
  for delay in [u8(0)] + delays {
    slip(edit slipped, route)
    play_for(edit slipped, route, delay, holds: detour)
  }

  expect slipped.undo() and slipped == straight and not slipped.undo()
  play_to_the_line(edit straight, route, holds: holds)
  play_to_the_line(edit slipped, route, holds: holds)
  expect slipped == straight and not slipped.descent.is_practice
}

test "a slip in practice is undone to that practice, with its pass, even from the summit" {
  route = Trail.millstream.route()
  var undoable = held_for(route, 26)
  slip(edit undoable, route)
  play_for(edit undoable, route, 15 * 120)
  practice = copy undoable.descent

  for _ in 0..3 { slip(edit undoable, route) }
  expect undoable.descent == Descent(route)
  expect undoable.undo() and undoable.descent == practice and practice.is_practice
  expect undoable.descent.pass_to_show()?.describe() == "The Rapids: −11, was −11"
}

test "a slip on the last step before the line can be undone, and going back from the line can't" {
  route = Trail.millstream.route()
  var undoable = held_for(route, 64)
  while not undoable.descent.run.has_arrived(route) {
    slip(edit undoable, route)
    expect undoable.undo()
    play_for(edit undoable, route, 1)
  }

  undoable.go_back_to(each(0, 2, 6), route)
  expect not undoable.can_undo()

  // What follows is a run like any other.
  play_for(edit undoable, route, 120)
  again = copy undoable.descent
  slip(edit undoable, route)
  expect undoable.undo() and undoable.descent == again
}

// The run's clock stops at the line, so an offer that got there would never end.
test "however a home stretch is played, its offer ends before the line" (holds: List<Bool>) {
  route = each(Trail.all).route()
  var undoable = Undoable(route)
  while undoable.descent.mark_for(none) is none { play_for(edit undoable, route, 1, holds: holds) }
  undoable.go_back_to(undoable.descent.marks.size - 1, route)
  expect undoable.can_undo()
  play_to_the_line(edit undoable, route, holds: holds)
  expect not undoable.can_undo()
}

// Going back may have been a slip, so for a while it can be undone.
import ./body { steps_per_second }
import ./descent { Descent }
import ./route { Route }
import ./run { Event }

// How long the offer lasts.
pub const seconds_to_undo = 3
const steps_to_undo = seconds_to_undo * steps_per_second

// `before` is the whole descent as it was ahead of the slip, and `mark_step` is the run's clock at
// the mark that was last gone back to.
data Offer { before: Descent, mark_step: Int }

pub type Undoable { pub readonly descent: Descent, offer: Offer? = none }

pub fn Undoable.new(route: Route) -> Undoable {
  claim identical(result.descent, Descent(route)) and not result.can_undo()

  Undoable { descent: Descent(route) }
}

pub fn Undoable.can_undo(self) -> Bool { @offer is not none }

spec fn stepped(descent: Descent, route: Route, is_held: Bool) -> Descent {
  var next = descent
  _ = next.step(route, is_held)
  next
}

pub fn Undoable.step(edit self, route: Route, is_held: Bool) -> List<Event> {
  // An offer has no effect on the descent.
  claim identical(@descent, stepped(old @descent, route, is_held))

  // It stays as it is until the orange has gone 3 seconds from the mark, at 120 steps a second.
  claim if old @offer is some(offer) and @descent.run.steps < offer.mark_step + 3 * 120 {
    identical(@offer, old @offer)
  } else {
    not @can_undo()
  }

  events = @descent.step(route, is_held)
  if @offer is some(offer) and @descent.run.steps - offer.mark_step >= steps_to_undo {
    @offer = none
  }

  events
}

spec fn gone_back(descent: Descent, index: Int) -> Descent {
  require 0 <= index < descent.marks.size

  var next = descent
  next.go_back_to(index)
  next
}

pub fn Undoable.go_back_to(edit self, index: Int, route: Route) {
  require 0 <= index < @descent.marks.size

  claim identical(@descent, gone_back(old @descent, index))

  // There's an offer unless the line had been crossed, and its 3 seconds start from this mark.
  claim @can_undo() == not old @descent.run.has_arrived(route)
  claim if @offer is some(offer) { offer.mark_step == @descent.run.steps }

  // It leads to what came before the first of these presses.
  claim if @offer is some(offer) {
    if old @offer is some(earlier) {
      identical(offer.before, earlier.before)
    } else {
      identical(offer.before, old @descent)
    }
  }

  @offer = if @descent.run.has_arrived(route) {
    none
  } else {
    Offer { before: @offer?.before else @descent, mark_step: @descent.marks[index].run.steps }
  }

  @descent.go_back_to(index)
}

// Returns false if there's no offer.
pub fn Undoable.undo(edit self) -> Bool {
  claim result == (old self).can_undo() and not @can_undo()
  claim if old @offer is some(offer) {
    identical(@descent, offer.before)
  } else {
    identical(self, old self)
  }

  offer = @offer.take() else return false
  @descent = offer.before
  true
}

// Anything that can follow a slip, short of undoing it or dropping a new orange.
pub type Move = step(is_held: Bool) | go_back(mark: Int)

// Where `moves` lead. It's none if one of them leaves no offer, or names a mark that isn't there.
// Only claims call this, but a spec function couldn't assume that a step returns.
fn while_offered(start: Undoable, moves: [Move], route: Route) -> Undoable? {
  latest = moves.last() else return copy start
  var next = try while_offered(start, moves[..moves.size - 1], route)
  match latest {
    :step(is_held) => _ = next.step(route, is_held)
    :go_back(mark) if 0 <= mark < next.descent.marks.size => next.go_back_to(mark, route)
    :go_back(_) => return none
  }

  if next.can_undo() { next } else { none }
}

spec fn undone(undoable: Undoable) -> Undoable {
  var next = undoable
  _ = next.undo()
  next
}

// However much is done while the offer lasts, one undo leaves no trace of it.
pub proof fn undo_leaves_no_trace(start: Undoable, moves: [Move], route: Route) {
  require not start.can_undo()

  claim if while_offered(start, moves, route) is some(slipped) { identical(undone(slipped), start) }

  // So a slip never costs a run its ribbons, and undoing one never makes practice count.
  claim if while_offered(start, moves, route) is some(slipped) {
    undone(slipped).descent.is_practice == start.descent.is_practice
  }

  if not moves.is_empty() { undo_leaves_no_trace(start, moves[..moves.size - 1], route) }
}

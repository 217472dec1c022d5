// The whole orange: eight sides, numbered clockwise from the stalk.
import ./material { BlowKind, Blow, Material }
import ./side { Side }

pub const side_count = 8

pub type SideIndex = Int where 0 <= it < side_count

pub data Orange { sides: [Side; side_count] }

pub fn Orange.bare() -> Orange { Orange { sides: [Side(); side_count] } }

pub fn Orange.total_bruise(self) -> Int { @sides.sum(side => side.bruise) }

// A percentage, from which each point of bruising takes one.
pub fn Orange.freshness(self) -> Int {
  claim result == max(0, 100 - @sides.sum(side => side.bruise))
  claim 0 <= result <= 100
  claim (result == 100) == (every side in @sides { side.bruise == 0 })

  max(0, 100 - @total_bruise())
}

// The millimeters on all the sides together.
pub fn Orange.total_coat(self) -> Int { @sides.sum(side => side.depth()) }

pub fn Orange.total_of(self, material: Material) -> Int {
  @sides.sum(side => side.stack.count(other => other == material))
}

// How many sides could take this blow without a bruise.
pub fn Orange.sides_ready_for(self, blow: Blow) -> Int {
  claim (result == side_count)
    == (every side in @sides { side.protection(blow.kind) >= blow.force })

  @sides.count(side => side.protection(blow.kind) >= blow.force)
}

// How much sticks at one touch. The heavier of two opposite sides sinks deeper into mud, which is
// why a shell of it grows lopsided.
pub fn Orange.helping(self, index: SideIndex, material: Material) -> u8 {
  opposite = @sides[(index + side_count / 2) % side_count]
  if material == :mud and @sides[index].depth() >= opposite.depth() { 2 } else { 1 }
}

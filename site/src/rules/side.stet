// One side of the orange: the stack of material on it, and its bruise.
//
// Each function that changes a side first claims to do exactly what the rulebook says. Its other
// claims are marked. A "Rule" is one of SPEC.md or README.md in its own terms, which would catch a
// mistake that the code and the rulebook shared. An "Answer" says what's returned. None is there
// only to help a proof.
import ./material { Blow, BlowKind, Material, shielding }
import ./rulebook { Skin }

// A side holds this many millimeters, and then nothing more sticks to it.
pub const capacity = 10

// The force that bare peel stops.
pub const peel_protection = 5

// Each item of the stack is one millimeter, and the first lies against the peel.
pub type Side { pub readonly stack: List<Material>, pub readonly bruise: Int }
  claim @stack.size <= capacity and @bruise >= 0

pub fn Side.new() -> Side { Side { stack: [], bruise: 0 } }

pub spec fn Side.skin(self) -> Skin { Skin { stack: @stack, bruise: @bruise } }

pub fn Side.depth(self) -> Int { @stack.size }

pub fn Side.outermost(self) -> Material? { @stack.last() }

pub fn Side.protection(self, kind: BlowKind) -> Int {
  claim result == @skin().protection(kind)
  claim result >= peel_protection

  peel_protection + @stack.sum(material => Int(shielding(material, kind)))
}

// Whether this is `before` with nothing or something taken off the outside.
pub spec fn Side.is_worn_from(self, before: Side) -> Bool {
  @stack.size <= before.stack.size and @stack == before.stack[..@stack.size]
}

// Whether each millimeter that both have is the same one, apart from mud that has baked.
pub spec fn Side.keeps_order_of(self, before: Side) -> Bool {
  every at in 0..min(@stack.size, before.stack.size) {
    @stack[at] == before.stack[at] or (before.stack[at] == :mud and @stack[at] == :clay)
  }
}

// Adds as much as there's room for, and returns how much that was.
pub fn Side.gather(edit self, material: Material, millimeters: u8) -> Int {
  claim @skin() == (old self).skin().coated(material, millimeters)

  // Rule: it gains only that material, on the outside, and what it had keeps its place.
  claim (old self).is_worn_from(self)
  claim every at in old @stack.size..@stack.size { @stack[at] == material }

  // Answer.
  claim result == @stack.size - old @stack.size

  added = min(Int(millimeters), capacity - @stack.size)
  @stack.grow_by(added, material)
  added
}

// Where the outer layer begins. A layer is an unbroken run of one material.
fn outer_layer_start(stack: [Material]) -> Int {
  claim 0 <= result <= stack.size and (stack.is_empty() or result < stack.size)
  claim every at in result..stack.size { stack[at] == stack.last() }
  claim result == 0 or stack[result - 1] != stack.last()

  outer = stack.last() else return 0
  below = stack.find_last_where(material => material != outer) else return 0
  below + 1
}

// Takes up to `millimeters` off the outer layer, and returns how much came off. It stops at the
// layer underneath.
pub fn Side.wear(edit self, millimeters: u8) -> Int {
  claim @skin() == (old self).skin().worn(millimeters)

  // Rule: layers come off in reverse order, and each loss stops at the layer underneath.
  claim @is_worn_from(old self)
  claim result == min(Int(millimeters), old @stack.size - outer_layer_start(old @stack))

  // Answer.
  claim result == old @stack.size - @stack.size

  lost = min(Int(millimeters), @stack.size - outer_layer_start(@stack))
  @stack.truncate(@stack.size - lost)
  lost
}

// Melts a millimeter of snow, unless something covers it. Returns whether any melted.
pub fn Side.melt(edit self) -> Bool {
  claim @skin() == (old self).skin().warmed()

  // Rule: it loses 1 mm from the outside, just if its outer layer is snow.
  claim @is_worn_from(old self)
  claim @stack.size == old @stack.size - (if result { 1 } else { 0 })

  // Answer.
  claim result == (old @stack.last() == some(Material.snow))

  @outermost() == some(Material.snow) and @wear(1) == 1
}

// Hardens the outer layer if it's wet mud, and returns whether it was.
pub fn Side.bake(edit self) -> Bool {
  claim @skin() == (old self).skin().baked()

  // Rule: the outer layer of mud bakes where it is, and no other layer changes.
  claim @stack.size == old @stack.size
  claim every at, was in old @stack {
    is_baked = result and at >= outer_layer_start(old @stack)
    if is_baked { was == :mud and @stack[at] == :clay } else { @stack[at] == was }
  }

  // Answer.
  claim result == (old @stack.last() == some(Material.mud))

  if @outermost() != some(Material.mud) { return false }
  start = outer_layer_start(@stack)
  @stack[start..].fill(:clay)
  true
}

// What a blow did to the side that it met.
pub data Impact { protection: Int, bruise: Int, chipped: Material? }

// The whole coat meets the blow, and only then does some of it come off.
pub fn Side.strike(edit self, blow: Blow) -> Impact {
  claim @skin() == (old self).skin().struck(blow)

  // Rule: an impact bruises only if it exceeds the protection on that side, and by just that much.
  claim (@bruise > old @bruise) == (blow.force > (old self).protection(blow.kind))
  claim result.bruise == max(0, blow.force - result.protection)

  // Rule: any blow chips a coated side, from the outside, and stops at the layer underneath.
  claim old @stack.is_empty() or @stack.size < old @stack.size
  claim @is_worn_from(old self) and @stack.size >= outer_layer_start(old @stack)

  // Answer.
  claim result.protection == (old self).protection(blow.kind)
  claim @bruise == old @bruise + result.bruise and result.chipped == old @stack.last()

  protection = @protection(blow.kind)
  bruise = max(0, Int(blow.force) - protection)
  chipped = @outermost()
  @bruise += bruise
  if chipped is some(material) {
    _ = @wear(if blow.kind == :thud { material.chips } else { 1 })
  }

  Impact { protection, bruise, chipped }
}

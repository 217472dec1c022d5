// What README.md says becomes of one side, as definitions that side.stet and run.stet are proved to
// follow. It's never built. Its amounts are written out again on purpose, so that a slip in the
// code's doesn't change them too.
import ./material { Blow, BlowKind, Material, shielding }
import ./stretch { Ground, Hazard }

// A side as the rules see it. Each item of the stack is a millimeter, from the peel outward.
pub spec data Skin { stack: [Material], bruise: Int }

// The thickness of the outer layer.
spec fn outer_depth(stack: [Material]) -> Int {
  opaque

  claim 0 <= result <= stack.size and (stack.is_empty() or result > 0)
  claim every at in stack.size - result..stack.size { stack[at] == stack.last() }
  claim result == stack.size or stack[stack.size - result - 1] != stack.last()

  if stack.size < 2 { return stack.size }
  under = stack[..stack.size - 1]
  if under.last() == stack.last() { outer_depth(under) + 1 } else { 1 }
}

spec fn layer(material: Material, millimeters: Int) -> [Material] {
  opaque

  claim result.size == max(millimeters, 0) and (every each in result { each == material })

  if millimeters <= 0 { [] } else { layer(material, millimeters - 1) + [material] }
}

pub spec fn Skin.protection(self, kind: BlowKind) -> Int {
  5 + @stack.sum(material => Int(shielding(material, kind)))
}

pub spec fn Skin.coated(self, material: Material, millimeters: Int) -> Skin {
  opaque
  Skin { ..self, stack: @stack + layer(material, min(millimeters, 10 - @stack.size)) }
}

// Wear stops at the layer underneath.
pub spec fn Skin.worn(self, millimeters: Int) -> Skin {
  opaque
  Skin { ..self, stack: @stack[..@stack.size - millimeters.clamp(0, outer_depth(@stack))] }
}

pub spec fn Skin.baked(self) -> Skin {
  opaque
  if @stack.last() != some(Material.mud) { return self }

  depth = outer_depth(@stack)
  Skin { ..self, stack: @stack[..@stack.size - depth] + layer(:clay, depth) }
}

pub spec fn Skin.warmed(self) -> Skin {
  opaque

  claim result.stack.size
    == @stack.size - (if @stack.last() == some(Material.snow) { 1 } else { 0 })

  if @stack.last() == some(Material.snow) { @worn(1) } else { self }
}

pub spec fn Skin.struck(self, blow: Blow) -> Skin {
  opaque
  chip = match (blow.kind, @stack.last()) {
    (:thud, some(:snow)) => 3
    (:thud, some(:mud) | some(:clay)) => 4
    (:thud, some(:sand)) => 6
    else => 1
  }

  Skin { ..@worn(chip), bruise: @bruise + max(0, blow.force - @protection(blow.kind)) }
}

// Mud sticks twice as thickly to a side that's at least as deep as the one opposite.
pub spec fn Skin.rolled_on(self, ground: Ground, opposite_depth: Int) -> Skin {
  opaque

  claim ground == :water or result.stack.size >= @stack.size
  claim if ground != :water
      and result.stack.size == @stack.size
      and result.stack.last() == some(Material.snow) {
    result == self
  }

  match ground {
    :snow => @coated(:snow, 1)
    :sand => @coated(:sand, 1)
    :mud => @coated(:mud, if @stack.size >= opposite_depth { 2 } else { 1 })
    :slabs => @baked()
    :water => if @stack.last() == some(Material.clay) { self } else { @worn(2) }
    :rock | :grass | :boards => self
  }
}

pub spec fn blow_from(hazard: Hazard) -> Blow {
  kind: BlowKind = match hazard.kind {
    :drop => :thud
    :rocks => :jab
    :brambles | :gulls => :prick
  }

  Blow { kind, force: hazard.force }
}

// What one side meets in one step, in the order that it acts.
pub spec data Meeting {
  ground: Ground?,
  opposite_depth: Int,
  landing: Blow?,
  obstacle: Blow?,
  is_warmed: Bool,
}

pub spec fn Skin.after(self, meeting: Meeting) -> Skin {
  rolled = if meeting.ground is some(ground) {
    @rolled_on(ground, meeting.opposite_depth)
  } else {
    self
  }

  landed = if meeting.landing is some(blow) { rolled.struck(blow) } else { rolled }
  struck = if meeting.obstacle is some(blow) { landed.struck(blow) } else { landed }
  if meeting.is_warmed { struck.warmed() } else { struck }
}

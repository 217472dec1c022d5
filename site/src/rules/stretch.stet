// The pieces that a route is written in.
import ./material { Blow, BlowKind, Material }

// `pace` is how fast the orange rolls there on the level, in world units a second.
pub table Ground | label: Str  | sticks: Material? | pace: F64 {
  snow           | "Snow"      | :snow             | 270.0
  rock           | "Bare rock" | none              | 280.0
  grass          | "Grass"     | none              | 280.0
  mud            | "Mud"       | :mud              | 230.0
  slabs          | "Hot slabs" | none              | 280.0
  water          | "Water"     | none              | 240.0
  sand           | "Sand"      | :sand             | 270.0
  boards         | "Boardwalk" | none              | 330.0
}

// A drop is one cliff at the start of its stretch. The others repeat along theirs, every `spacing`
// units, and stand `reach` above the ground.
pub table HazardKind | blow: BlowKind | spacing: F64 | reach: F64 {
  drop               | :thud          | 0.0          | 0.0
  rocks              | :jab           | 165.0        | 38.0
  brambles           | :prick         | 180.0        | 150.0
  gulls              | :prick         | 235.0        | 400.0
}

// `stand_in` is a second coat to advise, where the best one isn't to be had nearby.
pub data Hazard { name: Text, kind: HazardKind, force: u8, stand_in: Material? = none }

pub fn Hazard.advised_coats(self) -> List<Material> {
  claim result.first() == some(@kind.blow.best_coat)

  best = @kind.blow.best_coat
  if @stand_in is some(other) { [best, other] } else { [best] }
}

pub fn Hazard.blow(self) -> Blow { Blow { kind: @kind.blow, force: @force } }

// The harder the landing, the higher the cliff.
pub fn Hazard.cliff_height(self) -> F64 {
  if @kind == :drop { F64(@force) * 15.0 } else { 0.0 }
}

// `slope` is how far the ground falls for each unit across.
pub data Stretch {
  ground: Ground,
  length: F64,
  slope: F64,
  hazard: Hazard? = none,
  hint: Text = "",
}

pub fn Stretch.facing(
  self,
  name: Str,
  kind: HazardKind,
  force: u8,
  stand_in: Material? = none,
) -> Stretch {
  Stretch { ..self, hazard: Hazard { name, kind, force, stand_in } }
}

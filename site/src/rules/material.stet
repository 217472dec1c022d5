// What can stick to the orange, and how well each thing stands up to each kind of blow.

// Clay is what mud bakes into. A thud knocks `chips` millimeters off a layer.
pub table Material | label: Str  | chips: u8 {
  snow             | "snow"      | 3
  mud              | "wet mud"   | 4
  clay             | "baked mud" | 4
  sand             | "sand"      | 6
}

// Landings thud, rocks jab, and thorns and beaks prick.
pub table BlowKind | best_coat: Material {
  thud             | :snow
  jab              | :clay
  prick            | :sand
}

pub data Blow { kind: BlowKind, force: u8 }

// The force that one millimeter of a material stops.
pub table shielding(material: Material, kind: BlowKind) -> u8 {
  :snow | :thud  => 4
  :mud  | :thud  => 2
  :clay | :jab   => 4
  :clay | :prick => 2
  :sand | :prick => 4
  _     | _      => 1
}

// The coat that the page recommends against a blow really is better than any other.
claim every kind: BlowKind {
  every other: Material {
    other == kind.best_coat or shielding(other, kind) < shielding(kind.best_coat, kind)
  }
}

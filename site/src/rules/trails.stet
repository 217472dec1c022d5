// The ways down the mountain. trails.tests shows that each can be run for all three ribbons.
import ./route { Route }
import ./stretch { Ground, Stretch }

pub table Trail | title: Str       | blurb: Str {
  goat_track    | "The Goat Track" | "Gentle, with a guide"
  millstream    | "The Millstream" | "Water washes coats away"
  north_face    | "The North Face" | "Steep, with no room to spare"
}

pub fn Trail.route(self) -> Route {
  Route(match self {
    :goat_track => goat_track()
    :millstream => millstream()
    :north_face => north_face()
  })
}

fn over(ground: Ground, length: F64, slope: F64, hint: Str = "") -> Stretch {
  Stretch { ground, length, slope, hint }
}

fn goat_track() -> List<Stretch> {
  [
    over(:snow, 2000.0, 0.26, "Hold to hug the slope and gather snow."),
    over(:snow, 1500.0, 0.24, "Only the side that lands pays for it. Hold to patch it.")
      .facing("The Cornice", :drop, 21),
    over(:rock, 500.0, 0.18, "Keep holding. Snow melts here, but bouncing costs more."),
    over(:rock, 500.0, 0.20, "Keep holding. Snow melts here, but bouncing costs more.")
      .facing("Eagle Crag", :drop, 33),
    over(:grass, 1900.0, 0.30, "Snow won't stop rocks. Let go, and bounce it off to make room."),
    over(:mud, 1250.0, 0.14, "Hold to gather mud. Snow sealed under it won't melt."),
    over(:grass, 300.0, 0.26, "Keep holding, all the way to the hot slabs."),
    over(:slabs, 800.0, 0.18, "Roll on the hot slabs to bake the mud hard."),
    over(:rock, 1200.0, 0.32, "Hold on, and let the shell take the knocks.")
      .facing("The Scree", :rocks, 20),
    over(:grass, 1900.0, 0.28, "Thorns find the cracks in a shell. Let go to make room for sand."),
    over(:sand, 1700.0, 0.18, "Hold to gather sand."),
    over(:grass, 900.0, 0.22, "Sand blunts thorns. Keep rolling.")
      .facing("The Brambles", :brambles, 24),
    over(:sand, 800.0, 0.16, "Top up your sand. Gulls hate grit."),
    over(:sand, 950.0, 0.12, "Gulls peck whichever side is on top.")
      .facing("The Gulls", :gulls, 27),
    over(:boards, 2500.0, 0.08, "Nobody wants a gritty orange. Let go, and bounce it clean!"),
    over(:grass, 300.0, 0.02, "There's the picnic!"),
  ]
}

fn millstream() -> List<Stretch> {
  [
    over(:snow, 1600.0, 0.30, "Watch the map and the gauge. You're mostly on your own."),
    over(:snow, 500.0, 0.24).facing("The Icefall", :drop, 25),
    over(:rock, 300.0, 0.22, "Water washes every side that rolls in it. You can skip across."),
    over(:water, 330.0, 0.08, "Water washes every side that rolls in it. You can skip across."),
    over(:snow, 600.0, 0.28),
    over(:grass, 1500.0, 0.32).facing("The Overhang", :drop, 29),
    over(:mud, 1300.0, 0.14),
    over(:grass, 200.0, 0.16),
    over(:slabs, 600.0, 0.20),
    over(:water, 1000.0, 0.24, "Baked mud doesn't wash off.").facing("The Rapids", :rocks, 19),
    over(:grass, 1300.0, 0.30),
    over(:sand, 1500.0, 0.18),
    over(:grass, 730.0, 0.24).facing("The Hedge", :brambles, 21),
    over(:water, 600.0, 0.06),
    over(:mud, 1100.0, 0.14, "Gather mud, then hop the sand. Mud won't bake under it."),
    over(:sand, 130.0, 0.16, "Gather mud, then hop the sand. Mud won't bake under it."),
    over(:slabs, 450.0, 0.18),
    over(:rock, 830.0, 0.30).facing("The Old Weir", :rocks, 19),
    over(:grass, 1200.0, 0.24),
    over(:sand, 1500.0, 0.16),
    over(:sand, 710.0, 0.12).facing("Harbor Gulls", :gulls, 25),
    over(:water, 600.0, 0.04, "A rinse might help."),
    over(:boards, 1700.0, 0.08),
    over(:grass, 300.0, 0.02),
  ]
}

fn north_face() -> List<Stretch> {
  [
    over(:snow, 1300.0, 0.40, "There's a cliff by the sea, and no snow down there. Bring some."),
    over(:snow, 1100.0, 0.38).facing("The Serac", :drop, 25),
    over(:rock, 450.0, 0.30).facing("The Long Drop", :drop, 37),
    over(:grass, 1200.0, 0.40),
    over(:mud, 1200.0, 0.18),
    over(:slabs, 400.0, 0.24),
    over(:rock, 1000.0, 0.42).facing("The Teeth", :rocks, 20),
    over(:grass, 1300.0, 0.34),
    over(:sand, 1300.0, 0.24),
    over(:grass, 730.0, 0.30).facing("The Gorse", :brambles, 21),
    over(:water, 450.0, 0.06),
    over(:grass, 900.0, 0.32),
    over(:mud, 1700.0, 0.16, "Wet mud cushions too, though not as well as snow."),
    over(:rock, 250.0, 0.24),
    over(:grass, 1500.0, 0.28).facing("The Sea Cliff", :drop, 21, stand_in: :mud),
    over(:sand, 1600.0, 0.18),
    over(:sand, 950.0, 0.14).facing("The Colony", :gulls, 29),
    over(:boards, 2400.0, 0.08),
    over(:grass, 300.0, 0.02),
  ]
}

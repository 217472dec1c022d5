// The ways down the mountain. trails.tests shows that each can be run for all three ribbons.
import ./route { Route }
import ./stretch { Ground, Stretch }

pub table Trail | title: Str       | blurb: Str {
  goat_track    | "The Goat Track" | "Gentle, with a guide"
}

pub fn Trail.route(self) -> Route {
  Route(match self {
    :goat_track => goat_track()
  })
}

fn over(ground: Ground, length: F64, slope: F64, hint: Str = "") -> Stretch {
  Stretch { ground, length, slope, hint }
}

fn goat_track() -> List<Stretch> {
  [
    over(:snow, 2000.0, 0.26, "Hold to hug the slope and gather snow."),
    over(:snow, 1500.0, 0.24, "Only the side that lands pays for it. Hold to patch it.")
      .facing("The Cornice", :drop, 21),
    over(:rock, 500.0, 0.18, "Keep holding. Rolling never loses a coat."),
    over(:rock, 500.0, 0.20, "Keep holding. Rolling never loses a coat.")
      .facing("Eagle Crag", :drop, 33),
    over(:grass, 1900.0, 0.30, "Snow won't stop rocks. Let go, and bounce it off to make room."),
    over(:mud, 1250.0, 0.14, "Hold to gather mud. Snow sealed under it won't melt."),
    over(:grass, 300.0, 0.26, "Keep holding, all the way to the hot slabs."),
    over(:slabs, 800.0, 0.18, "Roll on the hot slabs to bake the mud hard."),
    over(:rock, 1200.0, 0.32, "Hold on, and let the shell take the knocks.")
      .facing("The Scree", :rocks, 20),
    over(:grass, 1900.0, 0.28, "Thorns find the cracks in a shell. Let go to make room for sand."),
    over(:sand, 1700.0, 0.18, "Hold to gather sand."),
    over(:grass, 900.0, 0.22, "Sand blunts thorns. Keep rolling.")
      .facing("The Brambles", :brambles, 24),
    over(:sand, 800.0, 0.16, "Top up your sand. Gulls hate grit."),
    over(:sand, 950.0, 0.12, "Gulls peck whichever side is on top.")
      .facing("The Gulls", :gulls, 27),
    over(:boards, 2500.0, 0.08, "Nobody wants a gritty orange. Let go, and bounce it clean!"),
    over(:grass, 300.0, 0.02, "There's the picnic!"),
  ]
}

// The trees, goats and huts that stand behind the slope. Each is drawn with its foot at the origin.
import browser
import math { pi }
import ../rules/route { Route }
import ./camera { Camera }
import ./colors { ink }
import ./paint { Pen, disc, line, mix, noise, oval, placed, shape }

const spacing = 150.0

pub fn draw_scenery(pen: Pen, camera: Camera, route: Route) {
  for slot in camera.slots(spacing, 220.0) {
    x = (F64(slot) + noise(slot, 21) * 0.7) * spacing
    if noise(slot, 22) < 0.3 or not is_free_for_scenery(route, x) { continue }

    (chance, is_high) = (noise(slot, 23), route.progress_at(x) < 0.4)
    placed(pen, x, route.level_at(x) + 6.0, size: mix(0.75, 1.2, noise(slot, 24)), () => {
      match route.ground_at(x) {
        :snow => draw_pine(pen, is_snowy: true)
        :rock => if chance < 0.5 { draw_goat(pen) }
        :grass if is_high => if chance < 0.8 { draw_pine(pen) } else { draw_goat(pen) }
        :grass => if chance < 0.55 { draw_olive(pen) } else { draw_cypress(pen) }
        :mud | :water => draw_reeds(pen)
        :slabs => draw_agave(pen)
        :sand => if chance < 0.4 { draw_palm(pen) }
        :boards => if slot % 2 == 0 { draw_hut(pen, chance) }
      }
    })
  }
}

// Hazards, the summit and the picnic are kept clear, so that they stand out.
fn is_free_for_scenery(route: Route, x: F64) -> Bool {
  200.0 < x < route.length - 350.0
    and route.cliff_between(x - 120.0, x + 160.0) is none
    and not route.obstacles.any(obstacle => (obstacle.x - x).abs() < 200.0)
}

fn draw_pine(pen: Pen, is_snowy: Bool = false) {
  line(pen, [(0.0, 10.0), (0.0, -30.0)], 9.0, "#54403c")
  for (foot, reach) in [(-22.0, 42.0), (-56.0, 34.0), (-88.0, 25.0)] {
    top = foot - 58.0
    shape(pen, [(-reach, foot), (0.0, top), (reach, foot)], "#3a7368")
    shape(pen, [(-reach, foot), (0.0, top), (-4.0, foot)], "#2d5c5a")
    if is_snowy {
      drift = [
        (-reach, foot),
        (-reach * 0.8, foot - 12.0),
        (0.0, foot - 6.0),
        (reach * 0.75, foot - 15.0),
        (reach, foot),
      ]
      shape(pen, drift, "#e6effb")
    }
  }
}

fn draw_olive(pen: Pen) {
  line(pen, [(0.0, 10.0), (4.0, -30.0), (-8.0, -70.0)], 11.0, "#6b4c38")
  line(pen, [(4.0, -32.0), (24.0, -64.0)], 7.0, "#6b4c38")
  oval(pen, -24.0, -82.0, 38.0, 27.0, "#497f4b")
  oval(pen, 26.0, -80.0, 36.0, 25.0, "#569152")
  oval(pen, 2.0, -106.0, 40.0, 27.0, "#69a45b")
}

fn draw_cypress(pen: Pen) {
  line(pen, [(0.0, 10.0), (0.0, -20.0)], 7.0, "#6b4c38")
  oval(pen, 0.0, -84.0, 19.0, 74.0, "#35684a")
  oval(pen, 5.0, -88.0, 12.0, 64.0, "#437d52")
}

fn draw_reeds(pen: Pen) {
  for (lean, height) in [(-16.0, 52.0), (-2.0, 76.0), (15.0, 62.0)] {
    line(pen, [(lean * 0.3, 6.0), (lean, -height)], 2.5, "#4d7d3f")
    oval(pen, lean, -height, 3.6, 11.0, "#6b4226", tilt: lean / 90.0)
  }
}

fn draw_agave(pen: Pen) {
  for leaf in -3..=3 {
    placed(pen, 0.0, 0.0, turn: F64(leaf) * 0.36, () => {
      color = if leaf % 2 == 0 { "#4f8f7b" } else { "#69a88f" }
      shape(pen, [(-4.0, 4.0), (-7.0, -24.0), (0.0, -58.0), (7.0, -24.0), (4.0, 4.0)], color)
    })
  }
}

pub fn draw_palm(pen: Pen) {
  line(pen, [(0.0, 10.0), (6.0, -50.0), (16.0, -100.0), (32.0, -150.0)], 10.0, "#9a6f48")
  for frond in 0..6 {
    angle = pi * (0.86 + F64(frond) * 0.255)
    color = if frond % 2 == 0 { "#3f9460" } else { "#55ab68" }
    oval(pen, 32.0 + 36.0 * angle.cos(), 36.0 * angle.sin() - 152.0, 38.0, 8.0, color, tilt: angle)
  }

  disc(pen, 28.0, -144.0, 6.0, "#6b4226")
}

fn draw_hut(pen: Pen, chance: F64) {
  color = if chance < 0.33 { "#e8604c" } else if chance < 0.66 { "#2f86b5" } else { "#f2b53a" }
  shape(pen, [(-42.0, 8.0), (-42.0, -84.0), (0.0, -116.0), (42.0, -84.0), (42.0, 8.0)], "#fff8ec")
  pen.fill_style = color
  for x in [-42.0, -18.0, 6.0, 30.0] { pen.fill_rect(x, -84, 12, 92) }
  shape(pen, [(-14.0, 8.0), (-14.0, -58.0), (14.0, -58.0), (14.0, 8.0)], "#5c4a52")
  line(pen, [(-49.0, -80.0), (0.0, -118.0), (49.0, -80.0)], 8.0, color)
}

fn draw_goat(pen: Pen) {
  for x in [-15.0, -9.0, 11.0, 17.0] { line(pen, [(x, 6.0), (x, -26.0)], 4.0, "#d8cdbf") }
  oval(pen, 0.0, -31.0, 23.0, 13.0, "#f5eee2")
  line(pen, [(-15.0, -34.0), (-22.0, -50.0)], 11.0, "#f5eee2")
  line(pen, [(20.0, -37.0), (26.0, -44.0)], 4.0, "#f5eee2")
  line(pen, [(-22.0, -57.0), (-17.0, -67.0), (-9.0, -67.0)], 3.0, "#7a6250")
  line(pen, [(-32.0, -47.0), (-32.0, -39.0)], 3.0, "#d8cdbf")
  oval(pen, -26.0, -51.0, 11.0, 7.0, "#f5eee2", tilt: -0.35)
  disc(pen, -26.0, -53.0, 1.5, ink)
}

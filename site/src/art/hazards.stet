// The rocks, brambles and gulls, each just where the rules have it, and the signs that warn of
// them.
import browser
import math { pi, tau }
import ../rules/route { Route }
import ./camera { Camera }
import ./colors { ink }
import ./paint { Pen, disc, lettering, line, mix, noise, oval, placed, shape, stroke }

const sign_lead = 130.0

// `smashed` has the numbers of the obstacles that the orange has hit.
pub fn draw_obstacles(pen: Pen, camera: Camera, route: Route, smashed: Set<Int>) {
  for span in route.spans {
    hazard = span.stretch.hazard else continue
    x = span.from - sign_lead
    if camera.sees(x, 60.0) {
      placed(pen, x, route.level_at(x), () => draw_sign(pen, hazard.force))
    }
  }

  for index, obstacle in route.obstacles {
    if not camera.sees(obstacle.x, 120.0) { continue }

    placed(pen, obstacle.x, route.level_at(obstacle.x), () => match obstacle.hazard.kind {
      :rocks => if not smashed.has(index) { draw_rock(pen, index) }
      :brambles => draw_bramble(pen, index)
      :drop | :gulls => return
    })
  }
}

fn draw_sign(pen: Pen, force: u8) {
  line(pen, [(0.0, 6.0), (0.0, -96.0)], 6.0, "#6b4c38")
  shape(pen, [(0.0, -152.0), (32.0, -120.0), (0.0, -88.0), (-32.0, -120.0)], "#ffd23f")
  pen.close_path()
  stroke(pen, 4.0, ink)
  lettering(pen, "{force}", 0.0, -119.0, 22.0, ink)
}

// The origin is the rock's foot.
fn rock_outline(index: Int) -> List<(F64, F64)> {
  tip = (noise(index, 41) * 14.0 - 9.0, -42.0)
  [(-27.0, 8.0), (-21.0, -20.0), tip, (15.0, -27.0), (28.0, 18.0)]
}

fn draw_rock(pen: Pen, index: Int) {
  outline = rock_outline(index)
  shape(pen, outline, "#565a70")
  shape(pen, [(2.0, 14.0), (-4.0, -16.0)][..] + outline[2..], "#7f849c")
}

fn draw_bramble(pen: Pen, index: Int) {
  oval(pen, 14.0, -24.0, 56.0, 50.0, "#35523a")
  for cane in 0..6 {
    (x, y) = (noise(index, cane) * 50.0 - 10.0, -20.0 - F64(cane) * 21.0)
    draw_cane(pen, x, y, 34.0 - F64(cane) * 2.5)
    oval(pen, x + 20.0, y - 12.0, 11.0, 6.0, "#4c7a42", tilt: F64(cane))
    disc(pen, x - 12.0, y + 4.0, 4.5, "#b8305c")
  }
}

fn draw_cane(pen: Pen, x: F64, y: F64, radius: F64) {
  pen.begin_path()
  pen.arc(x, y, radius, 0, tau)
  stroke(pen, 3.5, "#542a45")
  for thorn in 0..7 {
    placed(pen, x, y, turn: F64(thorn) * tau / 7.0 + x, () => {
      shape(pen, [(radius, -3.5), (radius + 12.0, 0.0), (radius, 3.5)], "#542a45")
    })
  }
}

// Each gull dives so that its beak meets `top`, the top of the orange, as that passes under it.
pub fn draw_gulls(pen: Pen, camera: Camera, route: Route, top: (F64, F64), seconds: F64) {
  for index, gull in route.obstacles {
    if gull.hazard.kind != :gulls or not camera.sees(gull.x, 200.0) { continue }

    gap = gull.x - top.0
    nearness = max(0.0, 1.0 - gap.abs() / 240.0).powi(2)
    beat = seconds * 9.0 + F64(index) * 2.0
    cruising = route.level_at(gull.x) - 215.0 - 40.0 * noise(index, 42) + 5.0 * beat.cos()
    dip = if gap > 0.0 { -nearness * pi / 3.0 } else { (0.5 - 1.5 * nearness) * pi / 3.0 }
    placed(pen, gull.x, mix(cruising, top.1, nearness), () => draw_gull(pen, beat.sin()), turn: dip)
  }
}

// The origin is the tip of the beak.
fn draw_gull(pen: Pen, flap: F64) {
  draw_wing(pen, flap * 0.8 + 0.1, -9.0, "#8e99ad")
  shape(pen, [(0.0, 0.0), (17.0, -6.0), (17.0, 2.0)], "#ffb31f")
  shape(pen, [(66.0, -4.0), (96.0, -3.0), (92.0, 8.0), (66.0, 11.0)], "#e4e9f1")
  oval(pen, 50.0, 3.0, 27.0, 12.0, "white")
  disc(pen, 24.0, -3.0, 10.0, "white")
  disc(pen, 21.0, -5.0, 1.8, ink)
  line(pen, [(17.0, -7.0), (25.0, -10.0)], 1.5, ink)
  draw_wing(pen, flap, 0.0, "#bcc5d4")
}

fn draw_wing(pen: Pen, flap: F64, shift: F64, color: Str) {
  tip = (76.0 + shift, -50.0 * flap - 6.0)
  shape(
    pen,
    [(36.0 + shift, 0.0), (44.0 + shift, -30.0 * flap - 4.0), tip, (62.0 + shift, 1.0)],
    color,
  )
}

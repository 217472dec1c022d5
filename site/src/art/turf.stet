// The small things on the surface that say what kind of ground it is.
import browser
import math { pi }
import ../rules/route { Route }
import ./camera { Camera }
import ./paint { Pen, disc, line, noise, oval, placed, shape, stroke }

const spacing = 30.0

pub fn draw_turf(pen: Pen, camera: Camera, route: Route, seconds: F64) {
  for slot in camera.slots(spacing, spacing) {
    x = (F64(slot) + 0.5) * spacing
    ground = route.ground_at(x - 14.0)
    is_at_edge = ground != route.ground_at(x + 14.0)
    if is_at_edge or route.cliff_between(x - 20.0, x + 20.0) is not none { continue }

    (chance, beat) = (noise(slot, 11), seconds + noise(slot, 12) * 10.0)
    placed(pen, x, route.level_at(x), turn: route.slope_at(x).atan(), () => match ground {
      :snow => oval(pen, 0.0, 9.0 + chance * 15.0, 5.0 + chance * 7.0, 1.8, "#d3e3f5")
      :rock => draw_crack(pen, chance, "#767a8e")
      :grass => draw_tuft(pen, chance, beat)
      :mud => draw_bubble(pen, chance, beat)
      :slabs => draw_heat(pen, chance, beat)
      :water => draw_ripple(pen, chance, beat)
      :sand => draw_grains(pen, chance)
      :boards => draw_plank(pen, slot)
    })
  }
}

fn draw_crack(pen: Pen, chance: F64, color: Str) {
  if chance < 0.5 {
    line(pen, [(0.0, 2.0), (chance * 24.0 - 6.0, 13.0), (-2.0, 25.0)], 2.0, color)
  }
}

fn draw_tuft(pen: Pen, chance: F64, beat: F64) {
  sway = 2.0 * (beat * 2.0).sin()
  if chance < 0.55 {
    blades = [
      (-8.0, 2.0),
      (sway - 9.0, -8.0),
      (-3.0, -1.0),
      (sway, -14.0),
      (3.0, -1.0),
      (sway + 9.0, -9.0),
      (7.0, 2.0),
    ]
    shape(pen, blades, "#79b650")
  } else if chance > 0.85 {
    line(pen, [(0.0, 1.0), (sway, -17.0)], 1.6, "#4f9440")
    disc(pen, sway, -19.0, 4.5, if chance > 0.93 { "#ef5a4c" } else { "white" })
    disc(pen, sway, -19.0, 1.7, "#ffd23f")
  }

  oval(pen, 0.0, 12.0 + chance * 10.0, 5.0, 1.6, "#63a244")
}

fn draw_bubble(pen: Pen, chance: F64, beat: F64) {
  oval(pen, 0.0, 6.0 + chance * 16.0, 9.0, 1.8, "#86603f")
  if chance < 0.35 {
    size = 1.0 + 6.0 * (beat * 0.6).floor_mod(1.0)
    disc(pen, 0.0, 1.0, size, "#6f4a31")
    disc(pen, size * 0.3, -size * 0.4, size * 0.22, "#c7a17c")
  }
}

fn draw_heat(pen: Pen, chance: F64, beat: F64) {
  line(pen, [(-14.0, 3.0), (14.0, 3.0)], 3.0, "#ffc078")
  draw_crack(pen, chance, "#a84a2a")
  if chance < 0.4 { return }

  age = (beat * 0.5).floor_mod(1.0)
  wisp = List.filled_by(
    7,
    i => (3.0 * (F64(i) * 1.2 + beat * 5.0).sin(), -6.0 - age * 34.0 - F64(i) * 4.5),
  )
  line(pen, wisp, 2.5, "rgb(255 226 180 / {0.85 * (age * pi).sin()})")
}

fn draw_ripple(pen: Pen, chance: F64, beat: F64) {
  oval(pen, 0.0, 1.0, 17.0, 3.0 + 1.6 * (beat * 5.0).sin(), "#c4eefc")
  drift = 8.0 * (beat * 2.0).sin()
  line(
    pen,
    [(drift - 6.0, 12.0 + chance * 14.0), (drift + 6.0, 12.0 + chance * 14.0)],
    2.0,
    "#96dbf5",
  )
}

fn draw_grains(pen: Pen, chance: F64) {
  disc(pen, -7.0, 7.0 + chance * 16.0, 1.4, "#c39b4b")
  disc(pen, 6.0, 24.0 - chance * 17.0, 1.2, "#c39b4b")
  if chance > 0.88 {
    pen.begin_path()
    pen.arc(0, 17, 4.5, pi * 0.9, pi * 2.1)
    stroke(pen, 4.0, "#fff1e6")
  }
}

fn draw_plank(pen: Pen, slot: Int) {
  if slot % 4 == 0 { line(pen, [(0.0, 10.0), (0.0, 52.0)], 11.0, "#6d4a2e") }
  pen.fill_style = "#6d4a2e"
  pen.fill_rect(-15.5, 0, 31, 18)
  pen.fill_style = if slot % 2 == 0 { "#c79a68" } else { "#d8ae7c" }
  pen.fill_rect(-14, -1, 28, 12)
}

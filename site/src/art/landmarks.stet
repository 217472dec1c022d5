// Where the trip begins and ends: a balloon over the summit, and the picnic.
import browser
import math { pi }
import ../rules/route { Route }
import ./camera { Camera }
import ./colors { ink }
import ./paint { Pen, disc, line, oval, placed, shape, stroke }
import ./scenery { draw_palm }

// From the line, where the blanket begins, to the far edge of the parasol.
pub const picnic_width = 520.0

// The balloon rises once it's lighter by an orange, `seconds` ago.
pub fn draw_summit(pen: Pen, camera: Camera, seconds: F64) {
  if not camera.sees(0.0, 300.0) { return }

  placed(pen, -58.0 - seconds * 20.0, -184.0 - seconds * seconds * 45.0, () => draw_balloon(pen))
  line(pen, [(-170.0, 4.0), (-170.0, -92.0)], 4.0, "#54403c")
  shape(pen, [(-168.0, -92.0), (-120.0, -76.0), (-168.0, -60.0)], "#e8503c")
  oval(pen, -170.0, 0.0, 24.0, 12.0, "#7f86a6")
  oval(pen, -170.0, -14.0, 15.0, 8.0, "#9ba1bb")
}

// The origin is the middle of the basket's rim.
fn draw_balloon(pen: Pen) {
  for way in [-1.0, 1.0] {
    line(pen, [(way * 28.0, 0.0), (way * 30.0, -66.0)], 1.6, ink)
  }

  shape(pen, [(-84.0, -122.0), (-30.0, -62.0), (30.0, -62.0), (84.0, -122.0)], "#e8503c")
  for (across, color) in [(100.0, "#e8503c"), (66.0, "#fff3dc"), (28.0, "#e8503c")] {
    oval(pen, 0.0, -172.0, across, 100.0, color)
  }

  line(pen, [(-30.0, -62.0), (30.0, -62.0)], 7.0, "#a5372c")
  for x in [-15.0, 14.0, 0.0] {
    disc(pen, x, -6.0 + x.abs() * 0.3, 13.0, if x == 0.0 { "#ff9d33" } else { "#ec7a12" })
  }

  draw_basket(pen)
  line(pen, [(-34.0, 2.0), (70.0, 2.0)], 5.0, "#8a5a30")
}

fn draw_basket(pen: Pen) {
  shape(pen, [(-33.0, 0.0), (33.0, 0.0), (27.0, 42.0), (-27.0, 42.0)], "#c48c4c")
  for y in [12.0, 22.0, 32.0] { line(pen, [(-27.0, y), (27.0, y)], 2.0, "#9c6a36") }
}

pub fn draw_picnic(pen: Pen, camera: Camera, route: Route, cheer: F64) {
  if not camera.sees(route.length, 700.0) { return }

  placed(pen, route.length, route.level_at(route.length), () => {
    placed(pen, 620.0, 0.0, () => draw_palm(pen), size: 1.5)
    placed(pen, 400.0, 4.0, () => draw_parasol(pen), turn: -0.16)
    placed(pen, 330.0, 0.0, () => draw_picnicker(pen, "#2f86b5", "#8a5636", cheer), size: 1.35)
    placed(pen, 235.0, 0.0, () => draw_picnicker(pen, "#f2b53a", "#f0bd93", cheer))
    placed(pen, 450.0, -42.0, () => {
      line(pen, [(6.0, 0.0), (26.0, -34.0)], 13.0, "#e9b96e")
      pen.begin_path()
      pen.arc(0, 0, 27, pi, 0)
      stroke(pen, 4.0, "#9c6a36")
      draw_basket(pen)
    })
  })
}

// This lies on the ground, so it's drawn after the land.
pub fn draw_blanket(pen: Pen, camera: Camera, route: Route) {
  if not camera.sees(route.length, 700.0) { return }

  for column in 0..34 {
    for row in 0..2 {
      pen.fill_style = ["#fff8ec", "#f4a397", "#e0473a"][column % 2 + row]
      x = route.length + F64(column) * 15.0
      pen.fill_rect(x, route.level_at(route.length) - 1.0 + F64(row) * 11.0, 15.5, 11.5)
    }
  }
}

fn draw_parasol(pen: Pen) {
  line(pen, [(0.0, 0.0), (0.0, -262.0)], 5.0, "#fff8ec")
  for (across, color) in [(150.0, "#e8503c"), (96.0, "#fff8ec"), (36.0, "#e8503c")] {
    pen.fill_style = color
    pen.begin_path()
    pen.ellipse(0, -196, across, 60, 0, pi, 0)
    pen.fill()
  }
}

// Someone sitting, and facing the mountain. `cheer` raises their arm, from 0 to 1.
fn draw_picnicker(pen: Pen, shirt: Str, skin: Str, cheer: F64) {
  line(pen, [(0.0, -9.0), (-26.0, -24.0), (-46.0, -6.0)], 13.0, skin)
  line(pen, [(2.0, -11.0), (-16.0, -19.0)], 19.0, "#44507a")
  line(pen, [(4.0, -18.0), (4.0, -52.0)], 28.0, shirt)
  line(pen, [(0.0, -52.0), (-18.0, -40.0 - 22.0 * cheer), (-32.0, -38.0 - 50.0 * cheer)], 8.0, skin)
  disc(pen, 6.0, -86.0, 18.0, "#3d2a22")
  disc(pen, 0.0, -82.0, 16.0, skin)
  disc(pen, -8.0, -85.0, 1.8, ink)
  line(pen, [(-11.0, -75.0), (-7.0, -73.5), (-3.0, -76.0)], 1.5, ink)
  oval(pen, 4.0, -101.0, 15.0, 10.0, "#f5dfa0")
  oval(pen, 3.0, -96.0, 27.0, 4.5, "#e6c87c", tilt: 0.1)
}

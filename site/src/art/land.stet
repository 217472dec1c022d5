// The mountainside, in cross section.
import browser
import ../rules/route { Obstacle, Route, Span }
import ./camera { Camera }
import ./colors { ground_color }
import ./paint { Pen, noise, oval, shade, shape }

const outline_gap = 12.0

// Each band of earth begins this far down, and changes color from the summit to the sea.
const strata = [
  (8.0, [0x626c94, 0x7d6a66, 0x93694a, 0xc7975c]),
  (105.0, [0x545d84, 0x6c5a5b, 0x80593f, 0xb68450]),
  (215.0, [0x474f73, 0x5b4b50, 0x6c4a37, 0xa27147]),
  (350.0, [0x3b4262, 0x4b3e46, 0x593c30, 0x8c5f3e]),
]

pub fn draw_land(pen: Pen, camera: Camera, route: Route) {
  surface = outline(route, camera.left - outline_gap, camera.right() + outline_gap)
  for (depth, colors) in strata {
    var band = surface.map(((x, y)) => (x, y + depth + depth.sqrt() * (x / 130.0 + depth).sin()))
    band.push((camera.right() + outline_gap, camera.bottom() + 900.0))
    band.push((camera.left - outline_gap, camera.bottom() + 900.0))
    shape(pen, band, shade(colors, route.progress_at(camera.left)))
  }

  draw_pebbles(pen, camera, route)
  for index, span in route.spans {
    from = if index == 0 { camera.left } else { max(span.from, camera.left) }
    to = if index == route.spans.size - 1 { camera.right() } else { min(span.to, camera.right()) }
    if from < to { draw_topsoil(pen, route, span, from, to) }
  }

  for cliff in route.cliffs {
    if camera.sees(cliff.x, 200.0) { draw_cliff_face(pen, route, cliff) }
  }
}

// The points along the surface. They keep to fixed places, so that the edge doesn't shimmer.
fn outline(route: Route, from: F64, to: F64) -> List<(F64, F64)> {
  var places = [from + 0.01, to] + route.cliffs.flat_map(cliff => [cliff.x, cliff.x + 0.01])
  var x = (from / outline_gap).ceil() * outline_gap
  while x < to {
    places.push(x)
    x += outline_gap
  }

  places.retain(place => from < place <= to)
  places.sort_with((a, b) => a < b)
  places.map(place => (place, route.level_at(place)))
}

fn draw_topsoil(pen: Pen, route: Route, span: Span, from: F64, to: F64) {
  // Stretches overlap a little, or a hairline would show between them.
  overlap = if span.stretch.hazard?.kind == some(:drop) { 0.0 } else { 1.0 }
  top = outline(route, from - overlap, to)
  underside = top.reversed().map(((x, y)) => {
    (x, y + 34.0 + 5.0 * (x / 19.0).sin() + 4.0 * (x / 47.0).sin())
  })

  shape(pen, top + underside.map(((x, y)) => (x, y + 8.0)), "rgb(20 10 30 / 0.18)")
  shape(pen, top + underside, ground_color(span.stretch.ground))
}

fn draw_pebbles(pen: Pen, camera: Camera, route: Route) {
  for slot in camera.slots(46.0, 30.0) {
    x = (F64(slot) + noise(slot, 1)) * 46.0
    size = 4.0 + 11.0 * noise(slot, 2).powi(2)
    if route.cliff_between(x - size, x + size) is not none { continue }

    y = route.level_at(x) + 70.0 + 520.0 * noise(slot, 3)
    color = if slot % 3 == 0 { "rgb(0 0 0 / 0.13)" } else { "rgb(255 255 255 / 0.1)" }
    oval(pen, x, y, size, size * 0.62, color, tilt: noise(slot, 4))
  }
}

// Crags that widen toward the foot, and hide the straight edge of the cut.
fn draw_cliff_face(pen: Pen, route: Route, cliff: Obstacle) {
  (top, height) = (route.level_at(cliff.x) + 26.0, cliff.hazard.cliff_height())
  count = (height / 52.0).to_int_clamped(1, 100)
  for ledge in reverse 0..count {
    y = top + F64(ledge) * (height - 50.0) / F64(count)
    right = cliff.x + 4.0 + F64(ledge) * 3.0 + noise(ledge, 31) * 12.0
    left = cliff.x - 30.0 - noise(ledge, 32) * 50.0
    crag = [
      (left, y + 16.0),
      (right - 6.0, y),
      (right, y + 34.0),
      (right - 12.0, y + 86.0),
      (left + 22.0, y + 70.0),
    ]
    shape(pen, crag, shade([0x838aa8, 0x636a8c], noise(ledge, 33)))
  }
}

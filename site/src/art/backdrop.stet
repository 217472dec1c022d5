// The sky and the distance, which go from a cold dawn among peaks to an afternoon by the sea.
// They're drawn in the window's own frame, and `progress` runs from 0 to 1 over the route.
import browser
import ./camera { Camera }
import ./paint { Pen, disc, mix, noise, oval, placed, shade, shape }

const zenith = [0x35437f, 0x4a83c8, 0x4aa3dc, 0x4fb0dc, 0x5fa8d8]
const horizon = [0xffc4ae, 0xe6e6ee, 0xe4f2ec, 0xfdf3d4, 0xffdcae]

// A row of peaks. `drift` is how fast it moves beside the slope, and it has sunk by `gone_at`.
data Peaks { drift: F64, spacing: F64, height: F64, foot: F64, gone_at: F64, lit: List<Int> }

const ranges = [
  Peaks {
    drift: 0.04,
    spacing: 210.0,
    height: 300.0,
    foot: 110.0,
    gone_at: 0.85,
    lit: [0xb3a3cc, 0xa9bfe0, 0xb4d3e2],
  },
  Peaks {
    drift: 0.1,
    spacing: 340.0,
    height: 330.0,
    foot: 250.0,
    gone_at: 0.7,
    lit: [0x8481b8, 0x7f9cc9, 0x8ab6c4],
  },
]

pub fn draw_backdrop(pen: Pen, camera: Camera, progress: F64, seconds: F64) {
  sea_level = camera.height * 0.52 - 70.0
  fill_gradient(pen, camera, 0.0, sea_level, shade(zenith, progress), shade(horizon, progress))
  draw_sun(pen, camera.width * 0.76, sea_level - 130.0 - 130.0 * (progress * 2.9).sin(), progress)
  draw_clouds(pen, camera, sea_level, progress, seconds)
  draw_sea(pen, camera, sea_level, progress, seconds)
  for salt, peaks in ranges { draw_peaks(pen, camera, peaks, salt, sea_level, progress) }
  draw_hills(pen, camera, 0.17, sea_level + 130.0, progress, [
    0xd9d3ea, 0xa3bfcc, 0x93c29a, 0xb5cc8e,
  ])
  draw_hills(pen, camera, 0.3, sea_level + 215.0, progress, [
    0xb9bbdf, 0x7aa6a4, 0x6cab70, 0xa3bd6c,
  ])
}

// Fills the window from `top` down, with a fade that ends at `bottom`.
fn fill_gradient(pen: Pen, camera: Camera, top: F64, bottom: F64, from: Str, to: Str) {
  gradient = pen.create_linear_gradient(0, top, 0, bottom)
  gradient.add_color_stop(0, from)
  gradient.add_color_stop(1, to)
  pen.fill_style = gradient
  pen.fill_rect(0, top, camera.width, camera.height)
}

fn draw_sun(pen: Pen, x: F64, y: F64, progress: F64) {
  radius = mix(30.0, 46.0, progress)
  for halo in [3.2, 2.2, 1.5] { disc(pen, x, y, radius * halo, "rgb(255 244 205 / 0.13)") }
  disc(pen, x, y, radius, "#fff7dc")
}

fn draw_clouds(pen: Pen, camera: Camera, sea_level: F64, progress: F64, seconds: F64) {
  far = Camera { ..camera, left: camera.left * 0.06 + seconds * 5.0 }
  color = shade([0xe9c4cf, 0xf4f6fc, 0xffffff, 0xffffff, 0xfff1e0], progress)
  for slot in far.slots(380.0, 400.0) {
    x = (F64(slot) + noise(slot, 1) * 0.6) * 380.0 - far.left
    y = sea_level * mix(0.3, 0.85, noise(slot, 2))
    placed(pen, x, y, size: mix(0.5, 1.0, noise(slot, 3)), () => {
      oval(pen, 0.0, 0.0, 95.0, 15.0, color)
      oval(pen, -28.0, -14.0, 36.0, 23.0, color)
      oval(pen, 16.0, -22.0, 40.0, 32.0, color)
    })
  }
}

// From the summit, the sea is lost in haze.
fn draw_sea(pen: Pen, camera: Camera, sea_level: F64, progress: F64, seconds: F64) {
  far_color = shade([0xffc4ae, 0xd5deee, 0xa5d5e6, 0x55b4d4, 0x3b9fc9], progress)
  near_color = shade([0xb3a3cc, 0xa9bfe0, 0x7cc4d8, 0x5fd0d0, 0x6fdcd0], progress)
  fill_gradient(pen, camera, sea_level, sea_level + 260.0, far_color, near_color)
  if progress < 0.5 { return }

  for glint in 0..46 {
    depth = noise(glint, 5).powi(2)
    x = (noise(glint, 6) * 9000.0 - camera.left * depth * 0.15).floor_mod(camera.width + 100.0)
    shine = (progress - 0.5) * (0.6 + 0.5 * (seconds * 1.7 + F64(glint)).sin())
    y = sea_level + 6.0 + depth * 330.0
    oval(pen, x - 50.0, y, 10.0 + depth * 36.0, 1.0 + depth, "rgb(255 255 255 / {shine})")
  }

  placed(pen, camera.width * 0.84 + (1.0 - progress) * 700.0, sea_level + 16.0, () => {
    shape(pen, [(-17.0, 0.0), (19.0, 0.0), (12.0, 7.0), (-12.0, 7.0)], "#c8503c")
    shape(pen, [(1.0, -38.0), (1.0, -3.0), (-16.0, -3.0)], "white")
    shape(pen, [(4.0, -30.0), (4.0, -3.0), (17.0, -3.0)], "#fff0d8")
  })
}

fn draw_peaks(pen: Pen, camera: Camera, peaks: Peaks, salt: Int, sea_level: F64, progress: F64) {
  far = Camera { ..camera, left: camera.left * peaks.drift }
  color = shade(peaks.lit, progress * 1.4)
  for slot in far.slots(peaks.spacing, 600.0) {
    x = (F64(slot) + noise(slot, salt) * 0.6) * peaks.spacing - far.left

    // Peaks to the right are nearer the sea, so the range tapers that way as it sinks.
    age = max(0.0, progress + x / camera.width * 0.25 * min(progress * 4.0, 1.0)) / peaks.gone_at
    size = peaks.height * mix(0.65, 1.0, noise(slot, salt + 7))
    top = sea_level + peaks.foot - size + age.powi(3) * peaks.height
    if top > camera.height { continue }

    pen.global_alpha = ((1.0 - age) * 6.0).clamp(0.0, 1.0)
    placed(
      pen,
      x,
      top,
      () => draw_peak(pen, color, noise(slot, salt + 9) * 8.0),
      size: size / 100.0,
    )
    pen.global_alpha = 1.0
  }
}

// A peak with its top at the origin, whose flanks run on down behind the hills.
fn draw_peak(pen: Pen, color: Str, crook: F64) {
  left_flank = [(0.0, 0.0), (-24.0, 27.0), (-38.0 - crook, 36.0), (-95.0, 100.0), (-190.0, 190.0)]
  right_flank = [(190.0, 190.0), (100.0, 100.0), (46.0 + crook, 50.0), (22.0, 27.0)]
  shape(pen, left_flank[..] + right_flank, color)
  cap = [(0.0, 0.0), (-24.0, 27.0), (-12.0, 23.0), (-5.0, 34.0), (6.0, 22.0), (22.0, 27.0)]
  shape(pen, cap, "#fdf3f3")

  spine = [(-30.0, 190.0), (8.0, 80.0), (-12.0 + crook, 52.0), (2.0, 26.0)]
  shape(pen, left_flank[..] + spine, "rgb(50 50 130 / 0.15)")
}

// Hills lean toward the sea, and sink below the window as the orange nears it.
fn draw_hills(pen: Pen, camera: Camera, drift: F64, level: F64, progress: F64, colors: [Int]) {
  below = camera.height + 900.0
  var points: List<(F64, F64)> = [(camera.width + 20.0, below), (0.0, below)]
  var x = 0.0
  while x < camera.width + 40.0 {
    along = x + camera.left * drift
    swell = 26.0 * (along / 170.0 + drift * 9.0).sin() + 11.0 * (along / 61.0).sin()
    sinking = max(0.0, progress + x / camera.width * 0.2 - 0.75).powi(2) * 3600.0
    points.push((x, level + swell + sinking - 70.0 * min(progress * 2.0, 1.0)))
    x += 20.0
  }

  shape(pen, points, shade(colors, progress * 1.2))
}

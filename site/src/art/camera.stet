// The part of the world that's in the window.
import ./paint { mix }

// How far down the window the point that the camera looks at is.
const eye_line = 0.52

// How much of a large window's width finish.css leaves clear, to the left of its panel.
const clear_share = 0.4

// All but `zoom` are in the world's units.
pub data Camera { left: F64, top: F64, width: F64, height: F64, zoom: F64 }

// Puts the point left of center, since what matters lies ahead.
pub fn Camera.on(x: F64, y: F64, window_width: F64, window_height: F64) -> Camera {
  zoom = min(window_width / 600.0, window_height / 700.0)
  (width, height) = (window_width / zoom, window_height / zoom)
  Camera { left: x - width * 0.27, top: y - height * eye_line, width, height, zoom }
}

// Pans and draws back, so that the ground from `from` to `to` is clear of the finish's panel once
// `progress` has gone from 0 to 1.
pub fn Camera.making_room(self, from: F64, to: F64, progress: F64) -> Camera {
  final_width = max(@width, (to - from) / clear_share)
  final_left = (from + to - final_width * clear_share) / 2.0
  eased = progress * progress * (3.0 - 2.0 * progress)
  growth = mix(1.0, final_width / @width, eased)
  Camera {
    left: mix(@left, final_left, eased),
    top: @top - @height * (growth - 1.0) * eye_line,
    width: @width * growth,
    height: @height * growth,
    zoom: @zoom / growth,
  }
}

pub fn Camera.right(self) -> F64 { @left + @width }

pub fn Camera.bottom(self) -> F64 { @top + @height }

pub fn Camera.sees(self, x: F64, margin: F64) -> Bool { @left - margin < x < @right() + margin }

// The numbers of the things, one every `spacing` units, that may be in view.
pub fn Camera.slots(self, spacing: F64, margin: F64) -> List<Int> {
  first = ((@left - margin) / spacing).floor().to_int_clamped()
  count = ((@width + 2.0 * margin) / spacing).ceil().to_int_clamped(0, 1000) + 1
  List.filled_by(count, i => first + i)
}

test "a phone and a desktop both see over 400 units ahead" {
  (width, height) = each((390.0, 800.0), (800.0, 390.0), (1920.0, 1080.0))
  expect Camera.on(5000.0, 0.0, width, height).right() > 5400.0
}

// The part of the world that's in the window.

// All but `zoom` are in the world's units.
pub data Camera { left: F64, top: F64, width: F64, height: F64, zoom: F64 }

// Puts the point left of center, since what matters lies ahead.
pub fn Camera.on(x: F64, y: F64, window_width: F64, window_height: F64) -> Camera {
  zoom = min(window_width / 600.0, window_height / 700.0)
  (width, height) = (window_width / zoom, window_height / zoom)
  Camera { left: x - width * 0.27, top: y - height * 0.52, width, height, zoom }
}

pub fn Camera.right(self) -> F64 { @left + @width }

pub fn Camera.bottom(self) -> F64 { @top + @height }

pub fn Camera.sees(self, x: F64, margin: F64) -> Bool { @left - margin < x < @right() + margin }

// The numbers of the things, one every `spacing` units, that may be in view.
pub fn Camera.slots(self, spacing: F64, margin: F64) -> List<Int> {
  first = ((@left - margin) / spacing).floor().to_int_clamped()
  count = ((@width + 2.0 * margin) / spacing).ceil().to_int_clamped(0, 1000) + 1
  List.filled_by(count, i => first + i)
}

test "a phone and a desktop both see over 400 units ahead" {
  (width, height) = each((390.0, 800.0), (800.0, 390.0), (1920.0, 1080.0))
  expect Camera.on(5000.0, 0.0, width, height).right() > 5400.0
}

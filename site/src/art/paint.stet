// Small helpers that all of the drawings share.
import browser
import math { tau }

pub type Pen = CanvasRenderingContext2D

pub fn disc(pen: Pen, x: F64, y: F64, radius: F64, color: Str) {
  oval(pen, x, y, radius, radius, color)
}

pub fn oval(pen: Pen, x: F64, y: F64, across: F64, down: F64, color: Str, tilt: F64 = 0.0) {
  pen.fill_style = color
  pen.begin_path()
  pen.ellipse(x, y, across, down, tilt, 0, tau)
  pen.fill()
}

fn trace_path(pen: Pen, points: [(F64, F64)]) {
  pen.begin_path()
  for (x, y) in points { pen.line_to(x, y) }
}

pub fn shape(pen: Pen, points: [(F64, F64)], color: Str) {
  pen.fill_style = color
  trace_path(pen, points)
  pen.fill()
}

pub fn line(pen: Pen, points: [(F64, F64)], width: F64, color: Str) {
  trace_path(pen, points)
  stroke(pen, width, color)
}

pub fn stroke(pen: Pen, width: F64, color: Str) {
  pen.stroke_style = color
  pen.line_width = width
  pen.line_cap = :round
  pen.line_join = :round
  pen.stroke()
}

// Draws with the origin moved to (x, y), and then puts the pen back as it was.
pub fn placed(pen: Pen, x: F64, y: F64, draw: fn(), size: F64 = 1.0, turn: F64 = 0.0) {
  pen.save()
  pen.translate(x, y)
  pen.rotate(turn)
  pen.scale(size, size)
  draw()
  pen.restore()
}

// A number from 0 to 1 that looks random, and is the same in every frame.
pub fn noise(index: Int, salt: Int) -> F64 {
  ((F64(index) * 12.9898 + F64(salt) * 78.233).sin() * 43758.5453).floor_mod(1.0)
}

pub fn mix(from: F64, to: F64, share: F64) -> F64 { from + (to - from) * share }

// The color that lies `share` of the way along evenly spaced colors, each written as 0xRRGGBB.
pub fn shade(colors: [Int], share: F64) -> Text {
  position = share.clamp(0.0, 1.0) * F64(colors.size - 1)
  at = position.floor().to_int_clamped(0, colors.size - 2)
  channels = [65536, 256, 1].map(unit => {
    from = F64(colors[at] / unit % 256)
    to = F64(colors[at + 1] / unit % 256)
    mix(from, to, position - F64(at)).to_fixed(0)
  })

  "rgb({channels.join(" ")})"
}

// Writes bold text, centered on the point.
pub fn lettering(pen: Pen, text: Str, x: F64, y: F64, size: F64, color: Str, outline: Str? = none) {
  pen.font = "800 {size}px ui-rounded, 'Trebuchet MS', 'Liberation Sans', sans-serif"
  pen.text_align = :center
  pen.text_baseline = :middle
  if outline is some(edge) {
    pen.stroke_style = edge
    pen.line_width = size / 4.0
    pen.line_join = :round
    pen.stroke_text(text, x, y)
  }

  pen.fill_style = color
  pen.fill_text(text, x, y)
}

expect shade([0x000000, 0x204060, 0xffffff], 0.25) == "rgb(16 32 48)"
expect shade([0x000000, 0x204060, 0xffffff], 7.0) == "rgb(255 255 255)"

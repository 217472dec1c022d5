// The layers round the orange, as the slope, the gauge and the cutaway all draw them.
import browser
import math { pi }
import ../rules/body { side_angle }
import ../rules/cutaway { layers_of }
import ../rules/material { Material }
import ../rules/orange { Orange }
import ./colors { material_color, material_edge }
import ./paint { Pen, disc, noise, stroke }

// The direction of a side's middle, when the orange is upright.
pub fn facing(index: Int) -> F64 { F64(index) * side_angle - pi / 2.0 }

// Traces the part of one side that lies between two radii.
pub fn trace_sector(pen: Pen, index: Int, inner: F64, outer: F64) {
  (from, to) = (facing(index) - side_angle / 2.0, facing(index) + side_angle / 2.0)
  pen.begin_path()
  pen.arc(0, 0, outer, from, to)
  pen.arc(0, 0, inner, to, from, counterclockwise: true)
  pen.close_path()
}

// Draws round the origin, from `radius` outward, with a millimeter `millimeter` units thick.
pub fn draw_coat(pen: Pen, orange: Orange, radius: F64, millimeter: F64) {
  for index, side in orange.sides {
    var inner = radius
    for layer in layers_of(side.stack) {
      outer = inner + F64(layer.millimeters) * millimeter
      trace_sector(pen, index, inner, outer)
      pen.fill_style = material_color(layer.material)
      pen.fill()
      stroke(pen, 0.8 + millimeter * 0.08, material_edge(layer.material))
      inner = outer
    }

    for at, material in side.stack {
      draw_speck(pen, material, index, at, radius + (F64(at) + 0.5) * millimeter, millimeter)
    }
  }
}

fn draw_speck(pen: Pen, material: Material, index: Int, at: Int, radius: F64, millimeter: F64) {
  lean = (0.12 + 0.28 * noise(index, at)) * (if at % 2 == 0 { 1.0 } else { -1.0 })
  angle = facing(index) + lean * side_angle
  size = 0.5 + millimeter * 0.11
  disc(pen, radius * angle.cos(), radius * angle.sin(), size, material_edge(material))
}

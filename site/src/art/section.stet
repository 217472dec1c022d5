// The orange cut in half, upright, with a label by each side. It fills a square of `extent` units.
import browser
import ../rules/material { Blow }
import ../rules/orange { Orange, side_count }
import ../rules/side { capacity }
import ./coat { draw_coat, facing, trace_sector }
import ./colors { empty_room, ink, peel }
import ./fruit { draw_bruises }
import ./paint { Pen, disc, lettering, oval, placed, stroke }

pub const extent = 300.0

const radius = 52.0
const millimeter = 5.5
const label_radius = 129.0

// With a blow, each label is that side's protection against it. Otherwise it's the side's number.
pub fn draw_section(pen: Pen, orange: Orange, blow: Blow?) {
  pen.clear_rect(0, 0, extent, extent)
  placed(pen, extent / 2.0, extent / 2.0, () => {
    draw_empty_room(pen)
    draw_coat(pen, orange, radius, millimeter)
    draw_flesh(pen)
    draw_bruises(pen, orange, radius)
    for index, side in orange.sides {
      (x, y) = (label_radius * facing(index).cos(), label_radius * facing(index).sin())
      placed(pen, x, y, () => match blow {
        some(coming) => draw_protection(pen, side.protection(coming.kind), coming.force)
        none => lettering(pen, "{index + 1}", 0.0, 0.0, 19.0, ink)
      })
    }
  })
}

// The outline of the most that each side can hold.
fn draw_empty_room(pen: Pen) {
  for index in 0..side_count {
    trace_sector(pen, index, radius, radius + F64(capacity) * millimeter)
    pen.fill_style = empty_room
    pen.fill()
    stroke(pen, 1.2, "#fffaf0")
  }
}

fn draw_flesh(pen: Pen) {
  disc(pen, 0.0, 0.0, radius, peel)
  disc(pen, 0.0, 0.0, radius - 4.5, "#fff1d0")
  for index in 0..side_count {
    trace_sector(pen, index, 5.0, radius - 7.0)
    pen.fill_style = "#ffa62b"
    pen.fill()
    stroke(pen, 2.6, "#fff1d0")
    for (reach, lean) in [(22.0, 0.0), (34.0, 0.15), (35.0, -0.16)] {
      angle = facing(index) + lean
      oval(pen, reach * angle.cos(), reach * angle.sin(), 5.0, 1.4, "#ffc868", tilt: angle)
    }
  }
}

// A side that's short of the force is solid red, and one that's ready is pale, so that they differ
// by more than their hue.
fn draw_protection(pen: Pen, protection: Int, force: u8) {
  (face, figure) = if protection >= force { ("#cdeccf", "#17602c") } else { ("#c92a2a", "white") }
  disc(pen, 0.0, 0.0, 20.0, face)
  lettering(pen, "{protection}", 0.0, 1.0, 23.0, figure)
}

// The orange, as it looks on the slope.
import browser
import math { pi, tau }
import ../rules/body { Body, fruit_radius, units_per_millimeter }
import ../rules/orange { Orange }
import ./coat { draw_coat, facing }
import ./colors { ink, peel }
import ./paint { Pen, disc, line, oval, placed, stroke }

pub type Mood = calm | intent | gleeful | alarmed | hurt

pub fn draw_orange(pen: Pen, orange: Orange, body: Body, mood: Mood) {
  placed(pen, body.x, body.y, turn: body.angle, () => {
    draw_coat(pen, orange, fruit_radius, units_per_millimeter)
    disc(pen, 0.0, 0.0, fruit_radius + 0.5, "#e86f0c")
  })

  // The light and the face stay upright, since nobody could read a spinning face.
  placed(pen, body.x, body.y, () => {
    disc(pen, -1.5, -2.0, fruit_radius - 2.5, peel)
    oval(pen, -10.0, -14.0, 7.0, 4.0, "#ffbf70", tilt: -0.6)
    placed(pen, 0.0, 0.0, turn: body.angle, () => {
      draw_bruises(pen, orange, fruit_radius)
      draw_leaf(pen)
    })

    placed(pen, 5.0, 0.0, () => draw_face(pen, mood), turn: 0.12)
  })
}

// A worse bruise reaches further into the fruit.
pub fn draw_bruises(pen: Pen, orange: Orange, radius: F64) {
  pen.save()
  pen.begin_path()
  pen.arc(0, 0, radius, 0, tau)
  pen.clip()
  for index, side in orange.sides {
    if side.bruise == 0 { continue }
    depth = radius * min(0.2 + 0.07 * F64(side.bruise).sqrt(), 0.65)
    (x, y) = (radius * facing(index).cos(), radius * facing(index).sin())
    for share in [1.0, 0.68] {
      oval(
        pen,
        x,
        y,
        depth * share,
        radius * 0.34 * share,
        "rgb(92 36 66 / 0.5)",
        tilt: facing(index),
      )
    }
  }

  pen.restore()
}

fn draw_leaf(pen: Pen) {
  oval(pen, 7.0, 1.0 - fruit_radius, 9.0, 4.2, "#3f9142", tilt: -0.3)
  disc(pen, 0.0, 3.0 - fruit_radius, 2.4, "#2d6a31")
}

fn draw_face(pen: Pen, mood: Mood) {
  for x in [-8.0, 8.0] {
    inward = -x / 2.4
    disc(pen, x * 1.55, 5.5, 3.4, "rgb(255 80 60 / 0.4)")
    if mood == :hurt {
      line(pen, [(x - inward, -6.0), (x + inward, -3.0), (x - inward, 0.0)], 2.0, ink)
      continue
    }

    if mood == :alarmed { disc(pen, x, -3.5, 5.6, "white") }
    oval(pen, x, -3.0, 2.6, 3.3, ink)
    disc(pen, x + 0.8, -4.2, 0.9, "white")
    if mood == :intent {
      line(pen, [(x - inward, -10.0), (x + inward, -7.8)], 1.7, ink)
    }
  }

  draw_mouth(pen, mood)
}

fn draw_mouth(pen: Pen, mood: Mood) {
  pen.begin_path()
  match mood {
    :calm | :intent => pen.arc(0, 3, 5, pi * 0.2, pi * 0.8)
    :hurt => pen.arc(0, 12, 5, pi * 1.2, pi * 1.8)
    :alarmed => pen.arc(0, 9, 3, 0, tau)
    :gleeful => {
      pen.arc(0, 5, 4.5, 0, pi)
      pen.close_path()
    }
  }

  pen.fill_style = ink
  if mood is :alarmed | :gleeful { pen.fill() }
  stroke(pen, 1.8, ink)
}

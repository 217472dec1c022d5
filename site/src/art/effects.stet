// Flying chips, pop-up words and the jolt of a blow. They follow from the run, and never affect it.
import browser
import math { pi }
import random
import ../rules/material { Material }
import ../rules/run { Event, Run }
import ../rules/side { Impact }
import ../rules/stretch { Hazard }
import ./colors { material_color, material_edge }
import ./paint { Pen, lettering, placed, shape }

const chip_seconds = 0.7
const callout_seconds = 0.9

data Chip { x: F64, y: F64, across: F64, down: F64, size: F64, color: Text, age: F64 = 0.0 }

pub data Callout { x: F64, y: F64, text: Text, is_bad: Bool, age: F64 = 0.0 }

pub type Effects {
  chips: List<Chip> = [],
  pub readonly callouts: List<Callout> = [],
  pub readonly smashed: Set<Int> = Set(),
  // These two fade from 1 to 0.
  pub readonly jolt: F64 = 0.0,
  pub readonly pain: F64 = 0.0,
  rng: random.Rng,
}

pub fn Effects.new() -> Effects { Effects { rng: random.new(1) } }

// Clears the air, and puts back the rocks that lie ahead of `run`.
pub fn Effects.go_back_to(edit self, run: Run) {
  @smashed.retain(index => index < run.obstacles_passed)
  self = Effects { ..Effects(), smashed: @smashed }
}

pub fn Effects.show(edit self, event: Event, run: Run) {
  direction = run.body.direction_of(event.side)
  radius = run.body.radius_toward(run.orange, direction)
  spot = (run.body.x + radius * direction.cos(), run.body.y + radius * direction.sin())
  match event.change {
    :gathered(material) => @spray(spot, material_color(material), count: 2, size: 3.0, pace: 150.0)
    :washed(material) => {
      @spray(spot, "#c4eefc", count: 4, size: 4.0, pace: 260.0)
      @spray(spot, material_color(material), count: 2, size: 3.0, pace: 150.0)
    }
    :baked => @spray(spot, "#ffe9c9", count: 6, size: 4.0, pace: 240.0)
    :melted => @spray(spot, "#8fd6f7", count: 2, size: 3.0, pace: 90.0)
    :bounced(impact) => @shatter(spot, impact.chipped)
    :struck(hazard, impact) => @show_blow(spot, hazard, impact, run)
  }
}

fn Effects.shatter(edit self, spot: (F64, F64), chipped: Material?) {
  material = chipped else return
  @spray(spot, material_edge(material), count: 3, size: 5.0, pace: 380.0)
  @spray(spot, material_color(material), count: 7, size: 7.5, pace: 380.0)
}

fn Effects.show_blow(edit self, spot: (F64, F64), hazard: Hazard, impact: Impact, run: Run) {
  is_bad = impact.bruise > 0
  @shatter(spot, impact.chipped)
  @jolt = if is_bad or hazard.kind == :drop { 1.0 } else { 0.35 }
  text = if is_bad { "Ouch! −{impact.bruise}" } else { "Safe" }
  @callouts.push(Callout { x: run.body.x + 110.0, y: run.body.y - 75.0, text, is_bad })
  if is_bad {
    @pain = 1.0
    @spray(spot, "#ffa72e", count: 12, size: 4.5, pace: 460.0)
  }

  if hazard.kind == :rocks {
    @smashed.add(run.obstacles_passed - 1)
    @spray(spot, "#565a70", count: 6, size: 12.0, pace: 520.0)
  }
}

fn Effects.spray(edit self, spot: (F64, F64), color: Str, count: Int, size: F64, pace: F64) {
  for _ in 0..count {
    heading = -pi * (0.15 + 0.7 * @rng.float())
    speed = pace * (0.5 + 0.7 * @rng.float())
    (across, down) = (speed * heading.cos() + pace * 0.3, speed * heading.sin())
    @chips.push(Chip {
      x: spot.0,
      y: spot.1,
      across,
      down,
      size: size * (0.6 + 0.6 * @rng.float()),
      color,
    })
  }
}

pub fn Effects.advance(edit self, seconds: F64) {
  for edit chip in @chips {
    chip.down += 1300.0 * seconds
    chip.x += chip.across * seconds
    chip.y += chip.down * seconds
    chip.age += seconds
  }

  for edit callout in @callouts { callout.age += seconds }
  @chips.retain(chip => chip.age < chip_seconds)
  @callouts.retain(callout => callout.age < callout_seconds)
  @jolt = max(0.0, @jolt - seconds * 4.0)
  @pain = max(0.0, @pain - seconds * 1.8)
}

pub fn Effects.draw(self, pen: Pen) {
  for chip in @chips {
    size = chip.size * (1.0 - (chip.age / chip_seconds).powi(3))
    placed(pen, chip.x, chip.y, size: size, turn: chip.across * (1.0 + chip.age * 0.04), () => {
      shape(pen, [(-1.0, -0.5), (0.3, -0.9), (1.0, 0.2), (-0.2, 0.8)], chip.color)
    })
  }

  for callout in @callouts {
    pen.global_alpha = min(1.0, 3.0 * (1.0 - callout.age / callout_seconds))
    (size, color) = if callout.is_bad { (28.0, "#c92a2a") } else { (21.0, "#23753a") }
    lettering(
      pen,
      callout.text,
      callout.x,
      callout.y - callout.age * 30.0,
      size,
      color,
      outline: "white",
    )
  }

  pen.global_alpha = 1.0
}

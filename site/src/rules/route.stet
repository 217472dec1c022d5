// A mountainside, laid out from its stretches. x runs toward the sea, and y runs downward.
import ./stretch { Ground, Hazard, Stretch }

const sample_gap = 10.0

// Evenly spaced rocks would fall in step with the orange's turning, and keep hitting the same side.
const scatter = [0.0, 30.0, -25.0, 45.0, -10.0]

// A stretch in its place on the route.
pub data Span { stretch: Stretch, from: F64, to: F64 }

// One cliff edge, rock, bramble or gull.
pub data Obstacle { x: F64, hazard: Hazard }

pub type Route {
  pub readonly spans: List<Span>,
  pub readonly obstacles: List<Obstacle>,
  pub readonly cliffs: List<Obstacle>,
  pub readonly length: F64,
  pub readonly snow_line: F64,
  // The ground's level at every `sample_gap`, as it would be without the cliffs.
  levels: List<F64>,
}

pub fn Route.new(stretches: [Stretch]) -> Route {
  require not stretches.is_empty()

  var spans = List<Span>(), length = 0.0
  for stretch in stretches {
    spans.push(Span { stretch, from: length, to: length + stretch.length })
    length += stretch.length
  }

  obstacles = spans.flat_map(obstacles_on)
  Route {
    obstacles: obstacles.filter(obstacle => obstacle.hazard.kind != :drop),
    cliffs: obstacles.filter(obstacle => obstacle.hazard.kind == :drop),
    length,
    snow_line: spans.last_where(span => span.stretch.ground == :snow)?.to else 0.0,
    levels: sample_levels(spans),
    spans,
  }
}

fn obstacles_on(span: Span) -> List<Obstacle> {
  hazard = span.stretch.hazard else return []
  if hazard.kind == :drop { return [Obstacle { x: span.from, hazard }] }

  spacing = hazard.kind.spacing
  count = (span.stretch.length / spacing).floor().to_int_clamped(0, 100)
  List.filled_by(count, i => {
    Obstacle { x: span.from + (F64(i) + 0.5) * spacing + scatter[i % scatter.size], hazard }
  })
}

// Each slope eases into the next, and natural ground rises and falls a little on the way.
fn sample_levels(spans: [Span]) -> List<F64> {
  var levels: List<F64> = [0.0], level = 0.0, slope = 0.0, x = 0.0
  for span in spans {
    while x < span.to {
      swell = if span.stretch.ground is :water | :boards { 0.0 } else { swell_at(x) }
      slope += (span.stretch.slope + swell - slope) * 0.14
      level += slope * sample_gap
      levels.push(level)
      x += sample_gap
    }
  }

  levels
}

fn swell_at(x: F64) -> F64 { 0.09 * (x / 170.0).sin() + 0.05 * (x / 73.0).sin() }

// The first and last spans go on beyond the route's ends.
pub fn Route.span_at(self, x: F64) -> read Span {
  @spans[min(@spans.partition_point(span => span.to <= x), @spans.size - 1)]
}

pub fn Route.ground_at(self, x: F64) -> Ground { @span_at(x).stretch.ground }

fn Route.smooth_level_at(self, x: F64) -> F64 {
  at = (x / sample_gap).floor().to_int_clamped(0, @levels.size - 2)
  share = (x / sample_gap - F64(at)).clamp(0.0, 1.0)
  @levels[at] + (@levels[at + 1] - @levels[at]) * share
}

// The y of the ground. At a cliff's very edge, that's still the top.
pub fn Route.level_at(self, x: F64) -> F64 {
  var level = @smooth_level_at(x)
  for cliff in @cliffs {
    if cliff.x < x { level += cliff.hazard.cliff_height() }
  }

  level
}

pub fn Route.cliff_between(self, from: F64, to: F64) -> Hazard? {
  @cliffs.first_where(cliff => from <= cliff.x < to)?.hazard
}

pub fn Route.slope_at(self, x: F64) -> F64 {
  (@smooth_level_at(x + sample_gap) - @smooth_level_at(x - sample_gap)) / (2.0 * sample_gap)
}

// From 0 at the summit to 1 at the picnic.
pub fn Route.progress_at(self, x: F64) -> F64 { (x / @length).clamp(0.0, 1.0) }

// How many times a second the air gets to melt a millimeter of snow, on one side after another.
pub fn Route.warmth_at(self, x: F64) -> F64 {
  claim (result == 0.0) == (x < @snow_line)

  if x < @snow_line { 0.0 } else { 2.0 + 4.0 * @progress_at(x) }
}

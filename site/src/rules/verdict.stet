// What the picnic makes of the orange.
import ./orange { Orange }
import ./route { Route }
import ./run { Knock }
import ./stretch { Hazard }

pub const easy_peel_limit = 16
pub const freshness_for_ribbons = 55

pub table Ribbon | title: Str      | goal: Str {
  flawless       | "Flawless"      | "No bruises"
  easy_peeler    | "Easy peeler"   | "16 mm of coat or less, in all"
  chilled        | "Still chilled" | "Some snow left"
}

pub fn is_too_bruised(orange: Orange) -> Bool {
  claim result == (100 - orange.sides.sum(side => side.bruise) < 55)

  orange.freshness() < freshness_for_ribbons
}

pub fn Ribbon.is_won_by(self, orange: Orange) -> Bool {
  spec is_fresh_enough = 100 - orange.sides.sum(side => side.bruise) >= 55

  claim if self == :flawless {
    result == (is_fresh_enough and every side in orange.sides { side.bruise == 0 })
  }

  claim if self == :easy_peeler {
    result == (is_fresh_enough and orange.sides.sum(side => side.stack.size) <= 16)
  }

  claim if self == :chilled {
    result == (is_fresh_enough and any side in orange.sides { side.stack.has(:snow) })
  }

  // The picnic never gives a prize to an orange that it calls ruined.
  claim if result {
    headline(orange.freshness()) is not "Best for juice" | "Marmalade"
  }

  if is_too_bruised(orange) { return false }
  match self {
    :flawless => orange.freshness() == 100
    :easy_peeler => orange.total_coat() <= easy_peel_limit
    :chilled => orange.total_of(:snow) > 0
  }
}

pub fn ribbons_won_by(orange: Orange) -> List<Ribbon> {
  claim every ribbon: Ribbon {
    result.count(won => won == ribbon) == (if ribbon.is_won_by(orange) { 1 } else { 0 })
  }

  Ribbon.all.filter(ribbon => ribbon.is_won_by(orange))
}

pub table headline(freshness: Int) -> Str {
  100     => "Not a mark on it"
  85..=99 => "Barely a blemish"
  55..=84 => "Fine, if you cut round it"
  1..=54  => "Best for juice"
  else    => "Marmalade"
}

// How the orange came through one hazard.
pub data Encounter { hazard: Hazard, blows: List<Knock> }

pub fn Encounter.of(hazard: Hazard, knocks: [Knock]) -> Encounter {
  Encounter { hazard, blows: knocks.filter(knock => knock.hazard == hazard) }
}

pub fn Encounter.bruise(self) -> Int { @blows.sum(knock => knock.impact.bruise) }

// Has one for each of the route's hazards, in order, even if the orange cleared it.
pub fn encounters(route: Route, knocks: [Knock]) -> List<Encounter> {
  spec hazards = route.spans.filter_map(span => span.stretch.hazard)

  // Each hazard lists its own blows, all of them and in order.
  claim result.size == hazards.size
  claim every at, encounter in result {
    encounter.hazard == hazards[at]
      and encounter.blows == knocks.filter(knock => knock.hazard == hazards[at])
  }

  route.spans.filter_map(span => span.stretch.hazard).map(hazard => Encounter.of(hazard, knocks))
}

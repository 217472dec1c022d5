// The ribbons won on each trail, and the highest freshness there.
import json { Json }
import ./orange { Orange }
import ./trails { Trail }
import ./verdict { Ribbon, ribbons_won_by }

pub type Percent = Int where 0 <= it <= 100

// What one run came to, or all of a trail's runs together. A saved one may have a ribbon with any
// freshness, since ribbons once needed none.
pub type Result { pub readonly ribbons: List<Ribbon>, pub readonly freshness: Percent }
  // No ribbon is listed twice.
  claim @ribbons.size == Ribbon.all.count(ribbon => @ribbons.has(ribbon))

pub Result is Json

pub fn Result.of(orange: Orange) -> Result {
  claim every ribbon: Ribbon { result.ribbons.has(ribbon) == ribbon.is_won_by(orange) }
  claim result.freshness == orange.freshness()

  Result { ribbons: ribbons_won_by(orange), freshness: orange.freshness() }
}

fn Result.joined_with(self, other: Result) -> Result {
  Result {
    ribbons: Ribbon.all.filter(ribbon => @ribbons.has(ribbon) or other.ribbons.has(ribbon)),
    freshness: max(@freshness, other.freshness),
  }
}

// What a run added to its trail's record.
pub data Gains { ribbons: List<Ribbon> = [], is_best: Bool = false }

// The keys are the trails' names in the code.
pub data Logbook { bests: Map<Text, Result> = Map() }
pub Logbook is Json

pub fn Logbook.best_on(self, trail: Trail) -> Result? { @bests.get(trail.name) }

spec fn Logbook.has_ribbon(self, name: Str, ribbon: Ribbon) -> Bool {
  @bests.get(name) is some(best) and best.ribbons.has(ribbon)
}

pub fn Logbook.enter(edit self, trail: Trail, run: Result) -> Gains {
  // The trail has the ribbons that it had and those that this run won, and no others.
  claim every ribbon: Ribbon {
    @has_ribbon(trail.name, ribbon)
      == ((old self).has_ribbon(trail.name, ribbon) or run.ribbons.has(ribbon))
  }

  // Its freshness is the highest so far, with or without ribbons.
  claim @bests.get(trail.name) is some(after) and match old @bests.get(trail.name) {
    some(before) => after.freshness == max(before.freshness, run.freshness)
    none => after.freshness == run.freshness
  }

  // The other trails are as they were.
  claim every name: Text {
    name == trail.name or @bests.get(name) == old @bests.get(name)
  }

  // A ribbon is new if this run won it and the trail didn't have it.
  claim every ribbon: Ribbon {
    result.ribbons.has(ribbon)
      == (run.ribbons.has(ribbon) and not (old self).has_ribbon(trail.name, ribbon))
  }

  // A first run is a best, and so is a strictly fresher one.
  claim result.is_best == match old @bests.get(trail.name) {
    some(before) => run.freshness > before.freshness
    none => true
  }

  // A run that adds nothing leaves the logbook exactly as it was.
  claim if result.ribbons.is_empty() and not result.is_best { identical(self, old self) }

  // No run takes a ribbon from any trail, or lowers its freshness.
  claim every name, before in old @bests {
    @bests.get(name) is some(after)
      and after.freshness >= before.freshness
      and every ribbon in before.ribbons { after.ribbons.has(ribbon) }
  }

  best = @best_on(trail) else {
    @bests[trail.name] = run
    return Gains { ribbons: run.ribbons, is_best: true }
  }

  gains = Gains {
    ribbons: run.ribbons.filter(ribbon => not best.ribbons.has(ribbon)),
    is_best: run.freshness > best.freshness,
  }

  if gains.is_best or not gains.ribbons.is_empty() { @bests[trail.name] = best.joined_with(run) }
  gains
}

// The best run on each trail.
import json { Json }
import ./orange { Orange }
import ./trails { Trail }
import ./verdict { Ribbon, ribbons_won_by }

pub type Percent = Int where 0 <= it <= 100

pub type Result { pub readonly ribbons: List<Ribbon>, pub readonly freshness: Percent }
  // Runs are ranked by how many ribbons they list, so none may be there twice.
  claim @ribbons.size == Ribbon.all.count(ribbon => @ribbons.has(ribbon))

pub Result is Json

pub fn Result.of(orange: Orange) -> Result {
  claim every ribbon: Ribbon { result.ribbons.has(ribbon) == ribbon.is_won_by(orange) }
  claim result.freshness == orange.freshness()

  Result { ribbons: ribbons_won_by(orange), freshness: orange.freshness() }
}

// Ribbons count first, and freshness settles a tie.
fn Result.beats(self, other: Result) -> Bool {
  (@ribbons.size, @freshness) > (other.ribbons.size, other.freshness)
}

// The keys are the trails' names in the code.
pub data Logbook { bests: Map<Text, Result> = Map() }
pub Logbook is Json

pub fn Logbook.best_on(self, trail: Trail) -> Result? { @bests.get(trail.name) }

// Returns true if this is a new best.
pub fn Logbook.enter(edit self, trail: Trail, run: Result) -> Bool {
  // A first run is a best, and so is one with more ribbons, or as many and more freshness.
  claim result == match old @bests.get(trail.name) {
    some(best) => run.ribbons.size > best.ribbons.size
      or (run.ribbons.size == best.ribbons.size and run.freshness > best.freshness)
    none => true
  }

  claim every name: Text {
    name == trail.name or @bests.get(name) == old @bests.get(name)
  }

  claim if result { @bests.get(trail.name) == run } else { identical(self, old self) }

  // No run takes a ribbon off any trail's count.
  claim every name, before in old @bests {
    @bests.get(name) is some(after) and after.ribbons.size >= before.ribbons.size
  }

  // Whatever was saved before, a player who wins every ribbon is shown them all.
  claim if every ribbon: Ribbon { run.ribbons.has(ribbon) } {
    @bests.get(trail.name) is some(best) and every ribbon: Ribbon { best.ribbons.has(ribbon) }
  }

  if @best_on(trail) is some(best) and not run.beats(best) { return false }
  @bests[trail.name] = run
  true
}

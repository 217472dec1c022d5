// The proof that the finish's blows agree with its cutaway. It's never built.
import ./orange { SideIndex }
import ./route { Route }
import ./run { Knock, Run }
import ./stretch { Hazard }
import ./verdict { Encounter, encounters }

// The bruises that are listed for a side add up to the cutaway's. This needs each blow's hazard to
// be on the route just once, which trails.tests tries on the three trails.
pub proof fn listed_bruises_add_up(route: Route, run: Run, side: SideIndex) {
  spec hazards = route.spans.filter_map(span => span.stretch.hazard)

  require every knock in run.knocks { hazards.count(hazard => hazard == knock.hazard) == 1 }

  claim encounters(route, run.knocks).sum(encounter => bruise_from(encounter.blows, side))
    == run.orange.sides[side].bruise

  grouping_keeps_the_total(hazards, run.knocks, side)
  sums_as_listed(encounters(route, run.knocks), hazards, run.knocks, side, hazards.size)
}

spec fn bruise_from(knocks: [Knock], side: Int) -> Int {
  knocks.sum(knock => knock.bruise_on(side))
}

spec fn grouped_bruise(hazards: [Hazard], knocks: [Knock], side: Int) -> Int {
  hazards.sum(hazard => bruise_from(knocks.filter(knock => knock.hazard == hazard), side))
}

proof fn sums_as_listed(
  listed: [Encounter],
  hazards: [Hazard],
  knocks: [Knock],
  side: Int,
  count: Int,
) {
  require 0 <= count <= listed.size and listed.size == hazards.size
  require every at, encounter in listed {
    encounter.blows == knocks.filter(knock => knock.hazard == hazards[at])
  }

  claim listed[..count].sum(encounter => bruise_from(encounter.blows, side))
    == grouped_bruise(hazards[..count], knocks, side)

  if count > 0 { sums_as_listed(listed, hazards, knocks, side, count - 1) }
}

proof fn grouping_keeps_the_total(hazards: [Hazard], knocks: [Knock], side: Int) {
  require every knock in knocks { hazards.count(hazard => hazard == knock.hazard) == 1 }
  claim grouped_bruise(hazards, knocks, side) == bruise_from(knocks, side)

  if knocks.size > 0 {
    grouping_keeps_the_total(hazards, knocks[1..], side)
    first_blow_counts_once_for_each_listing(hazards, knocks, side)
  }
}

proof fn first_blow_counts_once_for_each_listing(hazards: [Hazard], knocks: [Knock], side: Int) {
  require knocks.size > 0
  claim grouped_bruise(hazards, knocks, side)
    == grouped_bruise(hazards, knocks[1..], side)
      + hazards.count(hazard => hazard == knocks[0].hazard) * knocks[0].bruise_on(side)

  if hazards.size > 0 {
    first_blow_counts_once_for_each_listing(hazards[1..], knocks, side)
  }
}

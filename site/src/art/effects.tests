import ../rules/route { Route }
import ../rules/stretch { Stretch }

test "a blow calls out its bruise and smashes its rock, and soon fades" {
  (force, words) = each((u8(5), "Safe"), (u8(12), "Ouch! −7"))
  bare_rock = Stretch { ground: :rock, length: 400.0, slope: 0.2 }
  route = Route([bare_rock, bare_rock.facing("Stones", :rocks, force)])
  var run = Run(route), effects = Effects()
  while run.knocks.is_empty() {
    for event in run.step(route, true) { effects.show(event, run) }
  }

  expect effects.callouts.map(callout => callout.text) == [words]
  expect effects.smashed.has(0) and effects.smashed.size == 1
  effects.advance(1.0)
  expect effects.callouts.is_empty() and effects.chips.is_empty() and effects.jolt == 0.0
}

test "going back clears the air, and puts back just the rocks that are ahead again" {
  bare_rock = Stretch { ground: :rock, length: 700.0, slope: 0.2 }
  route = Route([bare_rock, bare_rock.facing("Stones", :rocks, 12)])
  var run = Run(route), effects = Effects(), earlier = run
  while run.knocks.size < 4 {
    for event in run.step(route, true) { effects.show(event, run) }
    if run.knocks.size == 2 { earlier = run }
  }

  effects.go_back_to(earlier)
  expect effects.smashed == Set.of([0, 1])
  expect effects.callouts.is_empty() and effects.chips.is_empty() and effects.pain == 0.0
}

import json
import ./material { Blow }
import ./side { side_with }
import ./verdict { is_too_bruised }

test "a trail keeps every ribbon and its highest freshness, and a tie isn't a new best" {
  var book = Logbook {}
  expect book.enter(:millstream, Result { ribbons: [:chilled], freshness: 90 })
    == Gains { ribbons: [:chilled], is_best: true }
  expect book.enter(:millstream, Result { ribbons: [:chilled], freshness: 90 }) == Gains {}
  expect book.enter(:millstream, Result { ribbons: [], freshness: 91 }) == Gains { is_best: true }
  expect book.enter(:millstream, Result { ribbons: [:easy_peeler, :chilled], freshness: 55 })
    == Gains { ribbons: [:easy_peeler] }
  expect book.best_on(:millstream) == Result { ribbons: [:easy_peeler, :chilled], freshness: 91 }
  expect book.best_on(:goat_track) is none
}

test "a run at 99% with no ribbon is the best, and the trail keeps the two that it had" {
  var book = Logbook {}
  _ = book.enter(:north_face, Result { ribbons: [:easy_peeler, :chilled], freshness: 66 })

  var orange = Orange.bare()
  for index in 0..3 { orange.sides[index] = side_with([(:sand, 10)]) }
  _ = orange.sides[4].strike(Blow { kind: :jab, force: 6 })
  expect (orange.freshness(), orange.total_coat()) == (99, 30)
  expect Result.of(orange).ribbons.is_empty() and not is_too_bruised(orange)
  expect book.enter(:north_face, Result.of(orange)) == Gains { is_best: true }
  expect book.best_on(:north_face) == Result { ribbons: [:easy_peeler, :chilled], freshness: 99 }
}

test "after any runs, with a save after each, a trail has what they add up to" (
  runs: List<(Trail, Set<Ribbon>, Percent)>,
) {
  var book = Logbook {}
  for (trail, won, freshness) in runs {
    _ = book.enter(trail, Result { ribbons: Ribbon.all.filter(it => won.has(it)), freshness })
    book = json.decode<Logbook>(json.encode(book))
  }

  for trail in Trail.all {
    here = runs.filter(run => run.0 == trail)
    best = book.best_on(trail)
    expect best?.freshness == here.map(run => run.2).max()
    for ribbon in Ribbon.all {
      expect (best?.ribbons.has(ribbon) else false) == here.any(run => run.1.has(ribbon))
    }
  }
}

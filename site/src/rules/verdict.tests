import ./material { Blow }
import ./side { side_with }

test "an easy peeler has 16 mm at most" {
  var orange = Orange.bare()
  orange.sides[0] = side_with([(:sand, 10)])
  orange.sides[5] = side_with([(:clay, 6)])
  expect ribbons_won_by(orange) == [:flawless, :easy_peeler]
  orange.sides[7] = side_with([(:mud, 1)])
  expect ribbons_won_by(orange) == [:flawless]
}

test "buried snow still chills, and the smallest bruise is a flaw" {
  var orange = Orange.bare()
  orange.sides[0] = side_with([(:snow, 1), (:clay, 2)])
  _ = orange.sides[3].strike(Blow { kind: :jab, force: 6 })
  expect ribbons_won_by(orange) == [:easy_peeler, :chilled]
  expect headline(orange.freshness()) == "Barely a blemish"
}

test "16 mm of coat with some snow wins two ribbons at 55%, and none at 54%" {
  var orange = Orange.bare()
  orange.sides[0] = side_with([(:snow, 1), (:sand, 9)])
  orange.sides[5] = side_with([(:clay, 6)])
  _ = orange.sides[3].strike(Blow { kind: :jab, force: 50 })
  expect orange.freshness() == 55 and not is_too_bruised(orange)
  expect ribbons_won_by(orange) == [:easy_peeler, :chilled]

  _ = orange.sides[4].strike(Blow { kind: :jab, force: 6 })
  expect orange.freshness() == 54 and is_too_bruised(orange)
  expect ribbons_won_by(orange).is_empty()
}

expect headline(freshness_for_ribbons - 1) == "Best for juice"
expect headline(freshness_for_ribbons) != "Best for juice"
expect Ribbon.easy_peeler.goal.starts_with("{easy_peel_limit} mm")

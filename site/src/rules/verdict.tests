import ./material { Blow }
import ./side { side_with }

test "an easy peeler has 16 mm at most" {
  var orange = Orange.bare()
  orange.sides[0] = side_with([(:sand, 10)])
  orange.sides[5] = side_with([(:clay, 6)])
  expect ribbons_won_by(orange) == [:flawless, :easy_peeler]
  orange.sides[7] = side_with([(:mud, 1)])
  expect ribbons_won_by(orange) == [:flawless]
}

test "buried snow still chills, and the smallest bruise is a flaw" {
  var orange = Orange.bare()
  orange.sides[0] = side_with([(:snow, 1), (:clay, 2)])
  _ = orange.sides[3].strike(Blow { kind: :jab, force: 6 })
  expect ribbons_won_by(orange) == [:easy_peeler, :chilled]
  expect headline(orange.freshness()) == "Barely a blemish"
}

expect Ribbon.easy_peeler.goal.starts_with("{easy_peel_limit} mm")

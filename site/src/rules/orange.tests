import ./side { side_with }

test "the totals add up every side" {
  var orange = Orange.bare()
  orange.sides[1] = side_with([(:snow, 2), (:clay, 3)])
  orange.sides[6] = side_with([(:snow, 1), (:sand, 1), (:snow, 1)])
  _ = orange.sides[0].strike(Blow { kind: :jab, force: 12 })
  _ = orange.sides[7].strike(Blow { kind: :jab, force: 9 })
  expect (orange.total_coat(), orange.total_of(:snow), orange.freshness()) == (8, 4, 89)
}

test "freshness stops at zero" {
  var orange = Orange.bare()
  _ = orange.sides[0].strike(Blow { kind: :thud, force: 200 })
  expect orange.freshness() == 0
}

test "a side is ready when its protection matches the force" {
  var orange = Orange.bare()
  orange.sides[2] = side_with([(:snow, 4)])
  orange.sides[3] = side_with([(:snow, 5)])
  expect orange.sides_ready_for(Blow { kind: :thud, force: 25 }) == 1
  expect orange.sides_ready_for(Blow { kind: :jab, force: 25 }) == 0
}

test "three turns through mud make a lopsided coat, and through sand an even one" {
  var muddy = Orange.bare(), sandy = Orange.bare()
  for touch in 0..3 * side_count {
    index = touch % side_count
    _ = muddy.sides[index].gather(:mud, muddy.helping(index, :mud))
    _ = sandy.sides[index].gather(:sand, sandy.helping(index, :sand))
  }

  expect muddy.sides.map(side => side.depth()) == [6, 6, 6, 6, 3, 3, 3, 3]
  expect sandy.sides.all(side => side.depth() == 3)
}

// Builds a side from its layers, starting at the peel.
pub fn side_with(layers: [(Material, u8)]) -> Side {
  var side = Side()
  for (material, millimeters) in layers { _ = side.gather(material, millimeters) }
  side
}

test "a full side takes nothing more" {
  var side = side_with([(:snow, 9)])
  expect side.gather(:mud, 2) == 1
  expect side.gather(:sand, 1) == 0
  expect side == side_with([(:snow, 9), (:mud, 1)])
}

test "protection is the peel's and every layer's, and depends on the blow" {
  side = side_with([(:snow, 3), (:mud, 1), (:clay, 2), (:sand, 4)])
  expect side.protection(:thud) == 5 + 12 + 2 + 2 + 4
  expect side.protection(:jab) == 5 + 3 + 1 + 8 + 4
  expect side.protection(:prick) == 5 + 3 + 1 + 4 + 16
}

test "a blow that equals the protection leaves no bruise, and one more point does" {
  var even = side_with([(:snow, 5)]), over = side_with([(:snow, 5)])
  expect even.strike(Blow { kind: :thud, force: 25 }).bruise == 0
  expect over.strike(Blow { kind: :thud, force: 26 }).bruise == 1
  expect (even.bruise, over.bruise) == (0, 1)
}

test "bounces take the layers off in reverse order, and never two at once" {
  var side = side_with([(:snow, 4), (:clay, 5), (:sand, 1)])
  var seen = List<(Material?, Int)>()
  for _ in 0..6 {
    chipped = side.strike(Blow { kind: :thud, force: 4 }).chipped
    seen.push((chipped, side.depth()))
  }

  expect seen == [(:sand, 9), (:clay, 5), (:clay, 4), (:snow, 1), (:snow, 0), (none, 0)]
}

test "a sharp blow chips just one millimeter" {
  var side = side_with([(:sand, 6)])
  _ = side.strike(Blow { kind: :prick, force: 20 })
  expect side == side_with([(:sand, 5)])
}

test "snow melts only while it's on the outside" {
  var bare = side_with([(:snow, 2)]), sealed = side_with([(:snow, 2), (:mud, 1)])
  expect bare.melt() and bare.depth() == 1
  expect not sealed.melt() and sealed.depth() == 3
}

test "only the mud on the outside bakes" {
  var side = side_with([(:mud, 1), (:sand, 1), (:mud, 2)])
  expect side.bake()
  expect side == side_with([(:mud, 1), (:sand, 1), (:clay, 2)])
  expect not side.bake()
}

test "more ribbons beat more freshness, and a tie isn't a new best" {
  var book = Logbook {}
  expect book.enter(:millstream, Result { ribbons: [:chilled], freshness: 90 })
  expect not book.enter(:millstream, Result { ribbons: [], freshness: 99 })
  expect not book.enter(:millstream, Result { ribbons: [:easy_peeler], freshness: 90 })
  expect book.enter(:millstream, Result { ribbons: [:easy_peeler], freshness: 91 })
  expect book.enter(:millstream, Result { ribbons: [:easy_peeler, :chilled], freshness: 10 })
  expect book.best_on(:millstream)?.freshness == 10
  expect book.best_on(:goat_track) is none
}

import ./samples { empty_at, small_mine }

test "a shove colors its own band, for its own ballast" {
  book = Logbook(small_mine(), shoves: [empty_at(50), empty_at(7)])
  expect book.bands_for(:empty).map(band => (band.low, band.high)) == [(1, 19), (24, 60)]
  expect book.bands_for(:iron).is_empty()
  expect book.knows(empty_at(19)) and not book.knows(empty_at(20))
  expect not book.knows(Launch { strength: 7, ballast: :sand })
}

test "a replay doesn't count, but a stall does" {
  expect Logbook(small_mine(), shoves: [empty_at(7), empty_at(7), empty_at(19)]).score() == 1
  stalled = Logbook(small_mine(), shoves: [empty_at(21)])
  expect stalled.score() == 1 and stalled.missing_gems().size == 3
}

test "a mine is complete once every chamber has been visited" {
  var book = Logbook(small_mine(), shoves: [empty_at(50), empty_at(7)])
  expect book.missing_gems().map(gem => gem.chamber) == [5] and not book.is_complete()
  book.record(Launch { strength: 30, ballast: :iron })
  expect book.is_complete() and book.score() == 3
  book.record(empty_at(21))
  expect book.score() == 3
}

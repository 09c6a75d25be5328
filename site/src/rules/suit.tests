// Pulls on just one stitch of a seam, until it's `excess` grams past its limit.
fn overload(edit suit: Suit, spot: Spot, excess: Int) {
  load = suit.at(spot).limit + excess
  suit.bear(spot.place, List.filled_by(spot.place.count, at => if at == spot.at {
    load
  } else {
    0
  }))
}

const seat_stitch = Spot { place: :seat, at: 4 }
const back_stitch = Spot { place: :back, at: 7 }
const button = Spot { place: :waistcoat, at: 2 }

test "nothing breaks at exactly its limit" {
  var suit = Suit()
  overload(edit suit, seat_stitch, 0)
  expect suit.snap_worst() is none
  overload(edit suit, seat_stitch, 1)
  expect suit.snap_worst() == seat_stitch
}

test "the one furthest past its own limit goes first, and not the one with most load" {
  var suit = Suit()
  overload(edit suit, back_stitch, 20)
  overload(edit suit, button, 10)
  overload(edit suit, seat_stitch, 30)
  expect suit.at(seat_stitch).load < suit.at(back_stitch).load
  expect suit.snap_worst() == seat_stitch
  expect suit.snap_worst() == back_stitch
  expect suit.snap_worst() == button
  expect suit.snap_worst() is none and suit.broken_count() == 3
}

test "of two that are equally far past, one goes at a time" {
  var suit = Suit()
  overload(edit suit, seat_stitch, 5)
  overload(edit suit, button, 5)
  expect suit.snap_worst() == button and suit.broken_count() == 1
}

test "when all are equally far past, the first seam's top stitch goes first" {
  var suit = Suit()
  for place in Place.all {
    suit.bear(place, suit.seam(place).fastenings.map(it => it.limit + 5))
  }

  expect suit.snap_worst() == Spot { place: :back, at: 0 }
}

test "a broken stitch stays broken when the pull is gone, until it's sewn" {
  var suit = Suit()
  overload(edit suit, seat_stitch, 1)
  _ = suit.snap_worst()
  suit.bear(:seat, List.filled(Place.seat.count, 0))
  expect suit.at(seat_stitch).state == :broken
  suit.sew(seat_stitch, :elastic)
  expect suit.at(seat_stitch) == Fastening { thread: :elastic, limit: 904 }
}

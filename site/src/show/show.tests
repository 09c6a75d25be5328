fn Show.wait(edit self, seconds: F64) {
  end = @seconds + seconds
  while @seconds < end { @tick() }
}

test "each button is on the waistcoat or on the floor, and never both" {
  var show = Show {}
  show.hold(Pose { bow: -1.0 })
  show.wait(3.0)
  show.hold(at_ease)
  show.wait(2.0)
  expect show.lost_buttons.map(button => button.spot.at).sorted() == [0, 1, 2, 3, 4]
  show.sew([Spot { place: :waistcoat, at: 1 }, Spot { place: :seat, at: 2 }], :elastic)
  expect show.lost_buttons.map(button => button.spot.at).sorted() == [0, 2, 3, 4]
  show.mend(:loose)
  expect show.lost_buttons.is_empty()
}

test "a racing rip is spelled out once, and the fuss then clears" {
  var show = Show {}
  show.hold(Pose { reach: 1.0 })
  show.wait(0.9)
  expect show.fuss.words.count(word => word.text == "RRRRIP!") == 1
  show.hold(at_ease)
  show.wait(4.0)
  expect show.fuss == Fuss {}
}

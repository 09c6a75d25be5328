import ../rules/pose { Pose }
import ../shape/vector { xy }

test "a needle that's put on a stitch takes that one alone" {
  figure = Figure(each(Pose {}, Pose { bow: 1.0 }, Pose { squat: 1.0 }))
  for spot in all_spots() {
    expect spots_along(figure, figure.position_of(spot), figure.position_of(spot)) == [spot]
  }

  expect spot_at(figure, xy(300.0, -600.0)) is none
}

test "a needle takes the top of his back, even when his arm is raised in front of it" {
  (figure, top) = (Figure(Pose { reach: 1.0 }), Spot { place: :back, at: 0 })
  expect spot_at(figure, figure.position_of(top)) == top
}

test "one quick stroke down the leg takes every stitch on the way, in order" {
  figure = Figure(Pose {})
  (from, to) = (Spot { place: :leg, at: 2 }, Spot { place: :leg, at: 6 })
  found = spots_along(figure, figure.position_of(from), figure.position_of(to))
  expect found == [2, 3, 4, 5, 6].map(at => Spot { place: :leg, at })
}

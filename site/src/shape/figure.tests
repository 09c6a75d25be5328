import ../rules/pattern { all_spots }

fn seam_length(pose: Pose, place: Place) -> F64 {
  figure = Figure(pose)
  figure.on_seam(place, 0.0).distance_to(figure.on_seam(place, 1.0))
}

test "a bow lowers his head, a squat lowers his hips, and a stretch lifts his hand" {
  standing = Figure(Pose {})
  expect Figure(Pose { bow: 1.0 }).head().y > standing.head().y + 180.0
  expect Figure(Pose { squat: 1.0 }).trunk.root().y > standing.trunk.root().y + 70.0
  expect Figure(Pose { reach: 1.0 }).hand().y < standing.head().y - 40.0
}

test "the back is drawn longer in a bow, and the waistcoat when he leans back" {
  expect seam_length(Pose { bow: 1.0 }, :back) > 1.15 * seam_length(Pose {}, :back)
  expect seam_length(Pose { bow: -1.0 }, :waistcoat) > 1.15 * seam_length(Pose {}, :waistcoat)
}

test "no pose puts his head, his hand or a stitch through the floor" {
  figure =
    Figure(Pose { bow: each(-1.0, 0.0, 1.0), squat: each(0.0, 0.5, 1.0), reach: each(0.0, 1.0) })
  expect figure.head().y < -100.0 and figure.hand().y < -20.0
  for spot in all_spots() { expect figure.position_of(spot).y < -10.0 }
}

fn stories(snaps: [(Place, F64)]) -> List<Text> {
  var incidents = Incidents()
  for (place, now) in snaps { _ = incidents.record(place, now) }
  incidents.runs.map(run => run.story())
}

test "a run is told by how many went, and how fast" {
  expect stories([(:seat, 1.0)]) == ["1 stitch snapped"]
  expect stories([(:seat, 1.0), (:seat, 1.5), (:seat, 2.2)]) == ["3 stitches ticked along in 1.2 s"]
  expect stories([(:seat, 1.0), (:seat, 1.1), (:seat, 1.25)])[0].contains("ticked along")
  expect stories([(:back, 1.0), (:back, 1.05), (:back, 1.1)]) == ["3 stitches raced in 0.1 s"]
  expect stories([(:waistcoat, 1.0), (:waistcoat, 1.3)]) == ["2 buttons popped in 0.3 s"]
}

test "a lull ends a run, but a snap in another seam doesn't" {
  expect stories([(:seat, 1.0), (:waistcoat, 1.2), (:seat, 1.4), (:seat, 2.5)])
    == ["1 stitch snapped", "1 button popped", "2 stitches snapped in 0.4 s"]
}

test "sewing a seam ends its run, and no other" {
  var incidents = Incidents()
  _ = incidents.record(:seat, 1.0)
  _ = incidents.record(:back, 1.0)
  incidents.note_sewing(:seat)
  expect incidents.record(:seat, 1.1).count == 1 and incidents.record(:back, 1.1).count == 2
}

test "only the latest thirty runs are kept" {
  var incidents = Incidents()
  for i in 0..40 { _ = incidents.record(:seat, F64(i) * 2.0) }
  expect incidents.runs.map(run => run.id) == List.filled_by(30, i => 40 - i)
}

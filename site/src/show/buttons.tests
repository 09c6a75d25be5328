import ../rules/pose { Pose }

// Pops a button, and lets ten seconds pass.
fn flight(pose: Pose, at: Size) -> (Button, List<Impact>) {
  var button = Button(Figure(pose), Spot { place: :waistcoat, at }, :tight)
  var impacts = List<Impact>()
  for _ in 0..1200 {
    if button.fly(1.0 / 120.0) is some(impact) { impacts.push(impact) }
  }

  (button, impacts)
}

test "a popped button comes to rest on the floor, in view" {
  (button, impacts) =
    flight(Pose { bow: each(-1.0, -0.5, 0.0, 1.0), squat: each(0.0, 1.0) }, each(0..5))
  expect button.velocity.length() < 1.0 and impacts.has(:floor)
  expect 0.0 < button.position.y < 40.0 and -280.0 < button.position.x < 380.0
}

test "the top button rings the gong once if he leans right back, and misses if he stands" {
  expect flight(Pose { bow: -1.0 }, 0).1.count(it => it == :gong) == 1
  expect not flight(Pose {}, 0).1.has(:gong)
}

fn pulled(handle: Handle, by: Vector, from: Pose = Pose {}) -> Pose {
  Grip { handle, from, start: xy(10.0, -300.0), end: xy(10.0, -300.0) + by }.pull(from)
}

test "each hint is drawn on the handle that it names" {
  figure = Figure(Pose { bow: each(-1.0, 0.0), squat: each(0.0, 1.0), reach: each(0.0, 1.0) })
  expect handle_at(figure, Handle.head.position(figure)) == Handle.head
  expect handle_at(figure, Handle.hand.position(figure)) == Handle.hand
  expect handle_at(figure, Handle.hips.position(figure)) == Handle.hips
  expect handle_at(figure, xy(330.0, -600.0)) is none
}

test "his head follows the pointer forward and back, as far as he can go" {
  halfway = Figure(Pose { bow: 0.5 }).head() - Figure(Pose {}).head()
  expect pulled(:head, halfway) == Pose { bow: 0.5 }
  expect pulled(:head, xy(400.0, 900.0)) == Pose { bow: 1.0 }
  expect pulled(:head, xy(-900.0, 0.0)) == Pose { bow: -1.0 }
}

test "a pull starts from the pose that he's in, and leaves the rest of it alone" {
  from = Pose { bow: 0.4, squat: 0.25, reach: 0.5 }
  expect pulled(each(Handle.head, Handle.hips, Handle.hand), Vector {}, from: from) == from
  expect pulled(:hips, xy(50.0, 60.0), from: from) == Pose { ..from, squat: 0.75 }
  expect pulled(:hand, xy(50.0, -70.0), from: from) == Pose { ..from, reach: 0.75 }
}

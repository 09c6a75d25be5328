fn pulled(handle: Handle, by: Vector, from: Pose = Pose {}) -> Pose {
  Grip { handle, from, start: xy(10.0, -300.0), end: xy(10.0, -300.0) + by }.pull(from)
}

test "each hint is drawn on the handle that it names" {
  figure = Figure(Pose { bow: each(-1.0, 0.0), squat: each(0.0, 1.0), reach: each(0.0, 1.0) })
  expect handle_at(figure, Handle.head.position(figure)) == Handle.head
  expect handle_at(figure, Handle.hand.position(figure)) == Handle.hand
  expect handle_at(figure, Handle.hips.position(figure)) == Handle.hips
  expect handle_at(figure, xy(330.0, -600.0)) is none
}

test "his head follows the pointer forward and back, as far as he can go" {
  halfway = Figure(Pose { bow: 0.5 }).head() - Figure(Pose {}).head()
  expect pulled(:head, halfway) == Pose { bow: 0.5 }
  expect pulled(:head, xy(400.0, 900.0)) == Pose { bow: 1.0 }
  expect pulled(:head, xy(-900.0, 0.0)) == Pose { bow: -1.0 }
}

test "a pull starts from the pose that he's in, and leaves the rest of it alone" {
  from = Pose { bow: 0.4, squat: 0.25, reach: 0.5 }
  expect pulled(each(Handle.head, Handle.hips, Handle.hand), Vector {}, from: from) == from
  expect pulled(:hips, xy(50.0, 60.0), from: from) == Pose { ..from, squat: 0.75 }
  expect pulled(:hand, xy(50.0, -70.0), from: from) == Pose { ..from, reach: 0.75 }
}

type Thousandths = Int where 0 <= it <= 1000

test "a pointer that hasn't moved leaves him in just the pose that he was in" (
  handle: Handle,
  bow: Thousandths,
  squat: Thousandths,
  reach: Thousandths,
) {
  from = Pose { bow: F64(2 * bow - 1000), squat: F64(squat), reach: F64(reach) } / 1000.0
  expect pulled(handle, Vector {}, from: from) == from
}

import ../shape/camera { always_in_view }

fn pulled(handle: Handle, by: Vector, from: Pose = Pose {}) -> Pose {
  Grip { handle, from, start: xy(10.0, -300.0), end: xy(10.0, -300.0) + by }.pull(from)
}

test "each hint is drawn on the handle that it names" {
  figure = Figure(Pose { bow: each(-1.0, 0.0), squat: each(0.0, 1.0), reach: each(0.0, 1.0) })
  expect handle_at(figure, Handle.head.position(figure)) == Handle.head
  expect handle_at(figure, Handle.hand.position(figure)) == Handle.hand
  expect handle_at(figure, Handle.hips.position(figure)) == Handle.hips
  expect handle_at(figure, xy(330.0, -600.0)) is none
}

test "his head follows the pointer forward and back, as far as he can go" {
  halfway = Figure(Pose { bow: 0.5 }).head() - Figure(Pose {}).head()
  expect (pulled(:head, halfway).bow - 0.5).abs() < 0.01
  expect pulled(:head, xy(400.0, 900.0)) == Pose { bow: 1.0 }
  expect pulled(:head, xy(-900.0, 0.0)) == Pose { bow: -1.0 }
}

test "right and down add up to bow him, left counts against them, and lifting only straightens him" {
  for by in [xy(210.0, 0.0), xy(0.0, 210.0), xy(140.0, 70.0), xy(-90.0, 300.0)] {
    expect pulled(:head, by) == Pose { bow: 0.5 }
  }

  expect pulled(:head, xy(-200.0, 200.0)) == Pose {}
  expect pulled(:head, xy(-60.0, 0.0)) == Pose { bow: -0.5 }
  expect pulled(:head, xy(0.0, 270.0), from: Pose { bow: -0.5 }) == Pose { bow: 0.5 }
  expect pulled(:head, xy(0.0, -210.0), from: Pose { bow: 1.0 }) == Pose { bow: 0.5 }
  for bow in [-0.5, 0.0, 0.5] {
    expect pulled(:head, xy(0.0, -900.0), from: Pose { bow }) == Pose { bow: min(bow, 0.0) }
  }
}

test "a pull starts from the pose that he's in, and leaves the rest of it alone" {
  from = Pose { bow: 0.4, squat: 0.25, reach: 0.5 }
  expect pulled(each(Handle.head, Handle.hips, Handle.hand), Vector {}, from: from) == from
  expect pulled(:hips, xy(50.0, 60.0), from: from) == Pose { ..from, squat: 0.75 }
  expect pulled(:hand, xy(50.0, -70.0), from: from) == Pose { ..from, reach: 0.75 }
}

type Thousandths = Int where 0 <= it <= 1000

test "a pointer that hasn't moved leaves him in just the pose that he was in" (
  handle: Handle,
  bow: Thousandths,
  squat: Thousandths,
  reach: Thousandths,
) {
  from = Pose { bow: F64(2 * bow - 1000), squat: F64(squat), reach: F64(reach) } / 1000.0
  expect pulled(handle, Vector {}, from: from) == from
}

type Offset = Int where -400 <= it <= 400

test "along any line, a pull changes his pose a little at a time, and never against the pointer" (
  handle: Handle,
  bow: Thousandths,
  squat: Thousandths,
  offset: Offset,
  is_downward: Bool,
) {
  from = Pose { bow: F64(2 * bow - 1000), squat: F64(squat) } / 1000.0
  poses = List.filled_by(201, step => {
    along = F64(step - 100) * 4.0
    pulled(
      handle,
      if is_downward { xy(F64(offset), along) } else { xy(along, F64(offset)) },
      from: from,
    )
  })

  for i in 1..poses.size {
    change = poses[i] - poses[i - 1]
    expect 0.0 <= change.bow <= 0.05
      and 0.0 <= change.squat <= 0.05
      and -0.05 <= change.reach <= 0.0
  }
}

test "wherever he's taken hold of to bow, both ends of Bow are within the least stage that's shown" {
  from = Pose { bow: each(-1.0, -0.5, 0.0, 0.5, 1.0), squat: each(0.0, 0.5, 1.0) }
  figure = Figure(from)
  (top_left, bottom_right) =
    (always_in_view.center - always_in_view.reach, always_in_view.center + always_in_view.reach)
  for x in 0..=68 {
    for y in 0..=74 {
      start = top_left + xy(F64(x), F64(y)) * 10.0
      if handle_at(figure, start) != Handle.head { continue }
      expect Grip { handle: :head, from, start, end: top_left }.pull(from).bow == -1.0
      expect Grip { handle: :head, from, start, end: bottom_right }.pull(from).bow == 1.0
    }
  }
}

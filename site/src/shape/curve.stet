// Smooth curves through a few points.
import ./vector { Vector, xy }

// The point `share` of the way along a Catmull-Rom curve.
pub fn point_on(points: [Vector], share: F64) -> Vector {
  last = points.size - 1
  position = share * F64(last)
  i = position.floor().to_int_clamped(0, last - 1)
  (from, to) = (points[i], points[i + 1])
  before = if i > 0 { points[i - 1] } else { from * 2.0 - to }
  after = if i + 1 < last { points[i + 2] } else { to * 2.0 - from }
  t = position - F64(i)
  square = before * 2.0 - from * 5.0 + to * 4.0 - after
  cube = (from - to) * 3.0 + after - before
  from + (to - before + (square + cube * t) * t) * (t / 2.0)
}

// A curve through the points, as enough short lines that it stays smooth when it's bent. Adding two
// of these together gives an outline with a corner where they meet.
pub fn through(pairs: [(F64, F64)]) -> List<Vector> {
  points = pairs.map(((x, y)) => xy(x, y))
  steps = (points.size - 1) * 6
  List.filled_by(steps + 1, step => point_on(points, F64(step) / F64(steps)))
}

test "a curve passes through each of its points" {
  curve = through([(0.0, 0.0), (10.0, 30.0), (40.0, 20.0)])
  expect [curve[0], curve[6], curve[12]] == [xy(0.0, 0.0), xy(10.0, 30.0), xy(40.0, 20.0)]
}

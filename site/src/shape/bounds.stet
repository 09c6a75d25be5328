// An upright rectangle on the stage.
import ./vector { Vector, xy }

// `reach` is half of its width and of its height.
pub data Bounds { center: Vector, reach: Vector }

pub fn Bounds.between(corner: Vector, opposite: Vector, margin: F64) -> Bounds {
  half = (opposite - corner) / 2.0
  Bounds { center: corner + half, reach: xy(half.x.abs() + margin, half.y.abs() + margin) }
}

pub fn Bounds.overlaps(self, other: Bounds) -> Bool {
  (@center.x - other.center.x).abs() < @reach.x + other.reach.x
    and (@center.y - other.center.y).abs() < @reach.y + other.reach.y
}

pub fn Bounds.contains(self, other: Bounds) -> Bool {
  (@center.x - other.center.x).abs() <= @reach.x - other.reach.x
    and (@center.y - other.center.y).abs() <= @reach.y - other.reach.y
}

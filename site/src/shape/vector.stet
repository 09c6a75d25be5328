// A point or a velocity. On the stage, x runs the way that the gentleman faces and y runs down, and
// both are 0 on the floor between his feet.
pub data Vector { x: F64 = 0.0, y: F64 = 0.0 }
pub Vector is vector

pub fn xy(x: F64, y: F64) -> Vector { Vector { x, y } }

// Angles are in radians, clockwise from straight up.
pub fn heading(angle: F64) -> Vector { xy(angle.sin(), -angle.cos()) }
pub fn Vector.angle(self) -> F64 { @x.atan2(-@y) }

pub fn Vector.length(self) -> F64 { @x.hypot(@y) }
pub fn Vector.distance_to(self, other: Vector) -> F64 { (other - self).length() }
pub fn Vector.toward(self, other: Vector, share: F64) -> Vector { self + (other - self) * share }

// Rises smoothly from 0 to 1 as `share` does, and is flat outside that range.
pub fn eased(share: F64) -> F64 {
  t = share.clamp(0.0, 1.0)
  t * t * (3.0 - 2.0 * t)
}

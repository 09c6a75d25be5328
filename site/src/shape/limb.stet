// A stuffed tube that bends: the trunk, an arm or a leg.
//
// Whatever is drawn on a limb is laid out flat, as a tailor would chalk it, with y running along
// the limb from its root and x across it. `Limb.at` carries such a point onto the stage, so the
// cloth really does stretch on the outside of a bend.
import math { pi }
import ./vector { Vector, heading }

const segments = 24

data Joint { position: Vector, angle: F64 }

// `front` and `back` scale its thickness on each side.
pub type Limb { joints: List<Joint>, length: F64, front: F64, back: F64 }

// `angle_at` gives the limb's direction at each distance from its root.
pub fn Limb.new(
  root: Vector,
  length: F64,
  angle_at: fn(F64) -> F64,
  front: F64 = 1.0,
  back: F64 = 1.0,
) -> Limb {
  step = length / F64(segments)
  var joints = List<Joint>(), position = root
  for i in 0..=segments {
    joints.push(Joint { position, angle: angle_at(F64(i) * step) })
    position += heading(angle_at((F64(i) + 0.5) * step)) * step
  }

  Limb { joints, length, front, back }
}

// Past either end, the limb goes straight on.
pub fn Limb.at(self, flat: Vector) -> Vector {
  joint = @joint_at(flat.y)
  beyond = flat.y - flat.y.clamp(0.0, @length)
  across = flat.x * (if flat.x > 0.0 { @front } else { @back })
  joint.position + heading(joint.angle) * beyond + heading(joint.angle + pi / 2.0) * across
}

pub fn Limb.bend(self, flat: [Vector]) -> List<Vector> { flat.map(point => @at(point)) }
pub fn Limb.root(self) -> Vector { @joints[0].position }
pub fn Limb.tip(self) -> Vector { @joints[segments].position }
pub fn Limb.tip_angle(self) -> F64 { @joints[segments].angle }

fn Limb.joint_at(self, along: F64) -> Joint {
  position = (along / @length).clamp(0.0, 1.0) * F64(segments)
  i = position.floor().to_int_clamped(0, segments - 1)
  (from, to, share) = (@joints[i], @joints[i + 1], position - F64(i))
  Joint {
    position: from.position.toward(to.position, share),
    angle: from.angle + (to.angle - from.angle) * share,
  }
}

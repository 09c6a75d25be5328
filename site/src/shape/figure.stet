// Where each part of the gentleman is in a pose, and where his seams run.
import math { pi }
import ../rules/pattern { Place, Spot }
import ../rules/pose { Pose }
import ./bounds { Bounds }
import ./curve
import ./limb { Limb }
import ./vector { Vector, eased, heading, xy }

const degrees = pi / 180.0
const leg_length = 205.0
const trunk_length = 245.0
const arm_length = 150.0

// He's seen three-quarters on, so that both the seat and the buttons show. `leg` and `arm` are the
// nearer ones.
pub data Figure { trunk: Limb, leg: Limb, far_leg: Limb, arm: Limb, far_arm: Limb }

// `swell` puffs out his front and pulls in his back, for a breath or a wobble.
pub fn Figure.new(pose: Pose, swell: F64 = 0.0) -> Figure {
  leg = leg_from(xy(0.0, -26.0), pose)
  trunk = trunk_from(leg.tip() + xy(-8.0, 0.0), pose, swell)
  stoop = trunk.tip_angle() * (0.62 + 0.18 * pose.reach)
  lift = pose.reach * degrees
  Figure {
    trunk,
    leg,
    far_leg: leg_from(xy(42.0, -34.0), pose),
    arm: arm_from(
      trunk.at(xy(-8.0, 198.0)),
      stoop + 190.0 * degrees + 126.0 * lift,
      -42.0 * degrees + 56.0 * lift,
    ),
    far_arm: arm_from(
      trunk.at(xy(48.0, 200.0)),
      stoop + 172.0 * degrees - 126.0 * lift,
      -14.0 * degrees,
    ),
  }
}

// A leg is built from the ankle up, which keeps his feet on the floor.
fn leg_from(ankle: Vector, pose: Pose) -> Limb {
  sway = (12.0 * pose.backward() - 17.0 * pose.forward()) * (1.0 - pose.squat)
  shin = (sway + 34.0 * pose.squat) * degrees
  thigh = (sway - 70.0 * pose.squat) * degrees
  Limb(ankle, leg_length, along => shin + (thigh - shin) * eased((along - 30.0) / 100.0))
}

// A squat leaves less room to bow in, or his hat would go through the floor.
fn trunk_from(hip: Vector, pose: Pose, swell: F64) -> Limb {
  bow = pose.forward() * (1.0 - 0.42 * pose.squat)
  tilt = (54.0 * bow + 18.0 * pose.squat - 15.0 * pose.backward()) * degrees
  curl = (44.0 * bow - 26.0 * pose.backward()) * degrees
  Limb(
    hip,
    trunk_length,
    along => tilt + curl * along / trunk_length,
    front: 1.0 + swell + 0.14 * pose.backward() + 0.06 * pose.squat - 0.1 * bow,
    back: 1.0 - swell + 0.08 * bow + 0.08 * pose.squat,
  )
}

fn arm_from(shoulder: Vector, angle: F64, elbow: F64) -> Limb {
  Limb(shoulder, arm_length, along => angle + elbow * eased((along - 45.0) / 70.0))
}

// He keeps his chin up, however low he goes.
pub fn Figure.head_angle(self) -> F64 { @trunk.tip_angle() * 0.68 }

pub fn Figure.head(self) -> Vector {
  @trunk.at(xy(14.0, trunk_length)) + heading(@head_angle()) * 48.0
}

// This takes in his moustache, at any tilt of his head.
pub fn Figure.face(self) -> Bounds { Bounds { center: @head(), reach: xy(84.0, 84.0) } }

pub fn Figure.hand(self) -> Vector { @arm.at(xy(0.0, arm_length + 22.0)) }

fn Figure.limb_of(self, place: Place) -> read Limb {
  match place {
    :back | :waistcoat | :seat => @trunk
    :sleeve => @arm
    :leg => @leg
  }
}

// The line of a seam on its limb, from top to bottom.
fn course(place: Place) -> [Vector; 4] {
  match place {
    :back => [xy(-42.0, 228.0), xy(-66.0, 190.0), xy(-79.0, 146.0), xy(-83.0, 100.0)]
    :sleeve => [xy(0.0, -6.0), xy(0.0, 36.0), xy(0.0, 78.0), xy(0.0, 120.0)]
    :waistcoat => [xy(76.0, 196.0), xy(100.0, 148.0), xy(109.0, 96.0), xy(102.0, 44.0)]
    :seat => [xy(-80.0, 78.0), xy(-88.0, 28.0), xy(-77.0, -16.0), xy(-46.0, -48.0)]
    :leg => [xy(0.0, 208.0), xy(0.0, 166.0), xy(0.0, 124.0), xy(0.0, 82.0)]
  }
}

// A point in the limb's flat layout, `along` a seam from 0 to 1, and `aside` from it.
fn chalk_mark(place: Place, along: F64, aside: F64 = 0.0) -> Vector {
  points = course(place)
  run = curve.point_on(points, along + 0.01) - curve.point_on(points, along - 0.01)
  curve.point_on(points, along) + xy(-run.y, run.x) * (aside / run.length())
}

pub fn Figure.on_seam(self, place: Place, along: F64, aside: F64 = 0.0) -> Vector {
  @limb_of(place).at(chalk_mark(place, along, aside))
}

pub fn Figure.position_of(self, spot: Spot) -> Vector { @on_seam(spot.place, spot.along()) }

// The poses that tests share.

// Between them, these two break every stitch and button.
pub const utmost = Pose { bow: 1.0, squat: 1.0, reach: 1.0 }
pub const back_and_reaching = Pose { bow: -1.0, reach: 1.0 }

type Tenths = Int where 0 <= it <= 10

// A pose for a test to generate, anywhere from one end of each slider to the other.
pub data AnyPose { bow: Tenths, squat: Tenths, reach: Tenths }

pub fn AnyPose.pose(self) -> Pose {
  Pose { bow: F64(5 - @bow) / 5.0, squat: F64(@squat) / 10.0, reach: F64(@reach) / 10.0 }
}

// The three things that the gentleman can be made to do. Each is 0 at ease and 1 at its utmost. A
// bow goes down to -1 too, which is leaning back.
pub data Pose { bow: F64 = 0.0, squat: F64 = 0.0, reach: F64 = 0.0 }
pub Pose is vector

pub const at_ease = Pose {}

// The nearest pose that he can manage.
pub fn Pose.limited(self) -> Pose {
  Pose { bow: @bow.clamp(-1.0, 1.0), squat: @squat.clamp(0.0, 1.0), reach: @reach.clamp(0.0, 1.0) }
}

pub fn Pose.forward(self) -> F64 { max(@bow, 0.0) }
pub fn Pose.backward(self) -> F64 { max(-@bow, 0.0) }

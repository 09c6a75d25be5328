// The state of the show, and everything that the player can do to it.
import ./rules/gentleman { tick_seconds }
import ./rules/pose { Pose }
import ./show/show { Show }

pub var now = Show {}

// The pose that he's trying to take.
pub var aim = Pose {}

// Time that has passed, but isn't yet enough for a tick.
var spare_seconds = 0.0

pub fn hold(pose: Pose) { @aim = pose.limited() }

pub fn advance(seconds: F64) {
  @spare_seconds += seconds
  while @spare_seconds >= tick_seconds {
    @spare_seconds -= tick_seconds
    @now.tick(@aim)
  }
}

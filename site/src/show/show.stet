// Everything on the stage that moves, as one value.
import ../shape/figure { Figure }
import ../shape/gaps { Gaps }
import ../rules/gentleman { Gentleman, tick_seconds }
import ../rules/pose { Pose }

pub data Show { man: Gentleman = Gentleman {}, gaps: Gaps = Gaps(), seconds: F64 = 0.0 }

pub fn Show.tick(edit self, aim: Pose) {
  @seconds += tick_seconds
  _ = @man.tick(aim)
  @gaps.follow(@man.suit, @man.pose, tick_seconds)
}

// He breathes, so far as the waistcoat allows.
pub fn Show.figure(self) -> Figure { Figure(@man.pose, swell: 0.012 * (@seconds * 1.8).sin()) }

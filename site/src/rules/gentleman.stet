// The gentleman in his suit, moving through time.
import ./cloth
import ./pattern { Place, Spot }
import ./pose { Pose }
import ./seam { Fastening }
import ./suit { Suit, same_states }

// Time passes in ticks of one length, so that a rip runs the same way on every screen.
pub const tick_seconds = 1.0 / 120.0

// He follows a pull as a spring would, with a small overshoot.
const springiness = 90.0
const damping = 12.5

// Even a racing rip takes this long over each stitch, so that the eye can follow it. A button
// gets longer, so that each is heard.
const quickest_stitch_seconds = 0.03
const quickest_button_seconds = 0.24

// However hard it's pulled, loose thread is still too slow to race.
const greatest_haste = 7.0

pub data Gentleman {
  suit: Suit = Suit(),
  pose: Pose = Pose {},
  velocity: Pose = Pose {},

  // This grows while anything is past its limit, and the worst one snaps when it reaches 1.
  fray: F64 = 0.0,
}

// Moves him one tick toward `aim`, and returns what snapped, if anything did.
pub fn Gentleman.tick(edit self, aim: Pose) -> Spot? {
  claim same_states(old @suit, @suit, result)
  claim if result is some(spot) {
    (old @suit).at(spot).is_holding() and not @suit.at(spot).is_holding()
  }

  claim every place: Place {
    @suit.seam(place).broken_count()
      == (old @suit).seam(place).broken_count() + Int(result?.place == some(place))
  }

  @velocity += ((aim - @pose) * springiness - @velocity * damping) * tick_seconds
  @pose = (@pose + @velocity * tick_seconds).limited()
  cloth.pull(edit @suit, @pose)

  worst = @suit.worst() else {
    @fray = 0.0
    return none
  }

  @fray += tick_seconds / seconds_to_snap(@suit.at(worst), worst.place)
  if @fray < 1.0 { return none }
  @fray = 0.0
  @suit.snap_worst()
}

// The further a stitch is past its limit, the sooner it goes.
fn seconds_to_snap(fastening: Fastening, place: Place) -> F64 {
  quickest = if place.has_buttons() { quickest_button_seconds } else { quickest_stitch_seconds }
  haste = min(1.0 + 5.0 * (fastening.strain() - 1.0), greatest_haste)
  max(fastening.thread.patience / haste, quickest)
}

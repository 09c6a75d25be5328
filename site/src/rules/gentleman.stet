// The gentleman in his suit, moving through time.
import ./cloth
import ./pattern { Place, Spot }
import ./pose { Pose }
import ./seam { Fastening }
import ./suit { Suit, nothing_healed, only_the_worst_broke, same_sewing, same_states }

// Time passes in ticks of one length, so that a rip runs the same way on every screen.
pub const tick_seconds = 1.0 / 120.0

// He follows a pull as a spring would, with a small overshoot.
const springiness = 90.0
const damping = 12.5

// Even a racing rip takes this long over each stitch, so that the eye can follow it. A button
// gets longer, so that each is heard.
const quickest_stitch_seconds = 0.03
const quickest_button_seconds = 0.24

// However hard it's pulled, loose thread is still too slow to race.
const greatest_haste = 7.0

pub data Gentleman {
  suit: Suit = Suit(),
  pose: Pose = Pose {},
  velocity: Pose = Pose {},

  // This grows while anything is past its limit, and the worst one snaps when it reaches 1.
  fray: F64 = 0.0,
}

// Moves him one tick toward `aim`, and returns what snapped, if anything did.
pub fn Gentleman.tick(edit self, aim: Pose) -> Spot? {
  claim keeps_the_rules(old self, self)
  claim same_states(old @suit, @suit, result)
  claim if result is some(spot) {
    (old @suit).at(spot).is_holding() and not @suit.at(spot).is_holding()
  }

  claim every place: Place {
    @suit.seam(place).broken_count()
      == (old @suit).seam(place).broken_count() + Int(result?.place == some(place))
  }

  @velocity += ((aim - @pose) * springiness - @velocity * damping) * tick_seconds
  @pose = (@pose + @velocity * tick_seconds).limited()
  cloth.pull(edit @suit, @pose)

  worst = @suit.worst() else {
    @fray = 0.0
    return none
  }

  @fray += tick_seconds / seconds_to_snap(@suit.at(worst), worst.place)
  if @fray < 1.0 { return none }
  @fray = 0.0
  @suit.snap_worst()
}

// The further a stitch is past its limit, the sooner it goes.
fn seconds_to_snap(fastening: Fastening, place: Place) -> F64 {
  quickest = if place.has_buttons() { quickest_button_seconds } else { quickest_stitch_seconds }
  haste = min(1.0 + 5.0 * (fastening.strain() - 1.0), greatest_haste)
  max(fastening.thread.patience / haste, quickest)
}

// What one tick may do to the suit. It's loaded for his new pose, and only the worst under that
// load may break. Nothing heals or changes its thread, and the loads that are left are that pose's.
pub spec fn keeps_the_rules(was: Gentleman, now: Gentleman) -> Bool {
  only_the_worst_broke(cloth.pulled(was.suit, now.pose), now.suit)
    and nothing_healed(was.suit, now.suit)
    and same_sewing(was.suit, now.suit)
    and every place: Place {
      now.suit.seam(place).carries(cloth.pulls_on(was.suit, place, now.pose))
    }
}

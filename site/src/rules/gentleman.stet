// The gentleman in his suit, moving through time.
import ./cloth
import ./pattern { Place, Spot, limit_of }
import ./pose { Pose }
import ./seam { Fastening }
import ./sewing { Sewing }
import ./suit {
  Suit, is_none_past, is_real, nothing_healed, only_the_worst_broke, same_states,
  same_threads_and_limits,
}
import ./thread { Thread }

part proofs/gentleman

// Time passes in ticks of one length, so that a rip runs the same way on every screen.
pub const tick_seconds = 1.0 / 120.0

// He follows a pull as a spring would, with a small overshoot.
const springiness = 90.0
const damping = 12.5

// Even a racing rip takes this long over each stitch, so that the eye can follow it. A button
// gets longer, so that each is heard.
const quickest_stitch_seconds = 0.03
const quickest_button_seconds = 0.24

// However hard it's pulled, loose thread is still too slow to race.
const greatest_haste = 7.0

// A stitch or button that broke, and the load in grams under which it did.
pub data Breakage { spot: Spot, thread: Thread, load: Size, limit: Size }

pub type Gentleman {
  pub readonly suit: Suit = Suit(),
  pub readonly pose: Pose = Pose {},
  pub readonly velocity: Pose = Pose {},

  // This grows while anything is past its limit, and the worst one snaps when it reaches 1.
  fray: F64 = 0.0,
}
  claim 0.0 <= @fray < 1.0

pub fn Gentleman.new() -> Gentleman { Gentleman {} }

pub fn Gentleman.sew(edit self, spot: Spot, thread: Thread) { @suit.sew(spot, thread) }
pub fn Gentleman.undo(edit self, sewing: Sewing) { @suit.undo(sewing) }

// Moves him one tick toward `aim`, and returns what snapped, if anything did.
pub fn Gentleman.tick(edit self, aim: Pose) -> Breakage? {
  claim gives_only_at_the_worst(old self, self)
  claim nothing_healed(old @suit, @suit) and same_threads_and_limits(old @suit, @suit)
  claim wears_on(old self, self)
  claim same_states(old @suit, @suit, result?.spot)
  claim if result is some(Breakage { spot, thread, load, limit }) {
    (old @suit).at(spot).is_holding()
      and not @suit.at(spot).is_holding()
      and cloth.pulled(old @suit, @pose).at(spot) == Fastening { thread, limit, load }
      and load > limit
  }

  claim every place: Place {
    @suit.seam(place).broken_count()
      == (old @suit).seam(place).broken_count() + Int(result?.spot.place == some(place))
  }

  // Easing off in time saves a stitch.
  claim if is_none_past(@suit, 0) { @fray == 0.0 }

  @velocity += ((aim - @pose) * springiness - @velocity * damping) * tick_seconds
  @pose = (@pose + @velocity * tick_seconds).limited()
  cloth.pull(edit @suit, @pose)

  worst = @suit.worst() else {
    @fray = 0.0
    return none
  }

  // The pattern's limits are above zero, so its strain is a proper number.
  prove @suit.at(worst).limit == limit_of(worst, @suit.at(worst).thread)
  @fray = frayed(@fray, @suit.at(worst), worst.place)
  if @fray < 1.0 { return none }
  @fray = 0.0
  Fastening { thread, load, limit, .. } = copy @suit.at(worst)
  Breakage { spot: try @suit.snap_worst(), thread, load, limit }
}

fn frayed(fray: F64, worst: Fastening, place: Place) -> F64 {
  claim if 0.0 <= fray < 1.0 and worst.load > worst.limit > 0 {
    result >= fray + 0.0101 and result >= 0.0
  }

  fray + tick_seconds / seconds_to_snap(worst, place)
}

// The further a stitch is past its limit, the sooner it goes.
fn seconds_to_snap(fastening: Fastening, place: Place) -> F64 {
  claim if fastening.load > fastening.limit > 0 { 0.03 <= result <= 0.81 }

  prove 0.1 <= fastening.thread.patience <= 0.8
  quickest = if place.has_buttons() { quickest_button_seconds } else { quickest_stitch_seconds }
  haste = min(1.0 + 5.0 * (fastening.strain() - 1.0), greatest_haste)
  max(fastening.thread.patience / haste, quickest)
}

// Whether the suit carries the loads of his new pose, and only the worst under those has broken.
pub spec fn gives_only_at_the_worst(was: Gentleman, now: Gentleman) -> Bool {
  only_the_worst_broke(cloth.pulled(was.suit, now.pose), now.suit) and every place: Place {
    now.suit.seam(place).carries(cloth.pulls_on(was.suit, place, now.pose))
  }
}

// Whether one thing snapped, or else that whatever is past its limit has frayed further. That's by
// a hundredth, and a little more to allow for rounding.
pub spec fn wears_on(was: Gentleman, now: Gentleman) -> Bool {
  now.suit.broken_count() == was.suit.broken_count() + 1
    or (now.suit.broken_count() == was.suit.broken_count()
      and (is_none_past(now.suit, 0) or now.fray >= was.fray + 0.0101))
}

// `men` is how he stood after each of a series of ticks, with no sewing in between.
spec fn is_a_strained_series(men: [Gentleman]) -> Bool {
  every i in 1..men.size {
    wears_on(men[i - 1], men[i]) and not is_none_past(men[i].suit, 0)
  }
}

// While anything stays past its limit, there's a snap in every hundred ticks.
pub proof fn something_soon_snaps(men: [Gentleman], from: Int) {
  require is_a_strained_series(men), 0 <= from, from + 100 < men.size
  claim men[from + 100].suit.broken_count() > men[from].suit.broken_count()

  frays_until_a_snap(men, from, 100)
}

// Others may be further past and go first, but there are only so many of them. So none can be held
// past its limit for 5,000 ticks without snapping.
pub proof fn held_past_its_limit_it_snaps(men: [Gentleman], spot: Spot) {
  require is_real(spot), men.size > 5000
  require every i in 1..men.size { wears_on(men[i - 1], men[i]) }
  claim any i in 1..men.size { men[i].suit.at(spot).load <= men[i].suit.at(spot).limit }

  if is_a_strained_series(men) { snaps_add_up(men, 50) }
}

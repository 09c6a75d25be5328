// How a pose stretches the cloth over each stitch.
import ./pattern { Place }
import ./pose { Pose }
import ./seam { Fastening }
import ./suit { Suit, same_states, same_threads_and_limits }

// A stretch that's strongest at `center`, which goes from 0 at the seam's top to 1 at its bottom.
data Strain { amount: F64, center: F64 }

fn strains(place: Place, pose: Pose) -> List<Strain> {
  pairs: List<(F64, F64)> = match place {
    :back => [(0.24, 0.5), (0.74 * pose.forward(), 0.5), (0.3 * pose.reach, 0.15)]
    :sleeve => [(0.24, 0.5), (0.76 * pose.reach, 0.2), (0.12 * pose.forward(), 0.2)]
    :waistcoat => [
      (0.48, 0.6),
      (0.62 * pose.backward(), 0.55),
      (0.3 * pose.reach, 0.3),
      (0.24 * pose.squat, 0.9),
    ]
    :seat => [(0.3, 0.5), (0.72 * pose.forward(), 0.4), (0.56 * pose.squat, 0.7)]
    :leg => [(0.22, 0.4), (0.72 * pose.squat, 0.55), (0.12 * pose.forward(), 0.1)]
  }

  pairs.map(((amount, center)) => Strain { amount, center })
}

fn Strain.at(self, along: F64) -> F64 {
  distance = (along - @center) / 0.35
  @amount * (0.5 + 0.5 * (-distance * distance).exp())
}

// How far a pose would stretch a whole seam at each of its stitches, where 1 is about its utmost.
pub fn demands(place: Place, pose: Pose) -> List<F64> {
  here = strains(place, pose)
  place.spots().map(spot => here.sum(strain => strain.at(spot.along())))
}

// How far the cloth of this suit is really stretched at each stitch, in thousandths.
pub fn stretches(suit: Suit, place: Place, pose: Pose) -> List<Size> {
  scale = 1000.0 * tightness(suit, place) * relief(suit, place)
  demands(place, pose).map(demand => (demand * scale).round().to_int_clamped(0, 10_000))
}

// The seams all share one suit's worth of cloth. So elastic in the others tightens it round this
// one, and loose or broken stitches there slacken it.
fn tightness(suit: Suit, place: Place) -> F64 {
  var total = 0.0
  for other in Place.all {
    if other != place {
      total += suit.seam(other).fastenings.sum(tug_of) / F64(other.count)
    }
  }

  1.0 + total / F64(Place.all.size - 1)
}

fn tug_of(fastening: Fastening) -> F64 {
  if fastening.is_holding() { fastening.thread.tug } else { -0.2 }
}

// A rip lets some stuffing through, which eases its seam. That's why a run can stop halfway.
fn relief(suit: Suit, place: Place) -> F64 {
  1.0 / (1.0 + F64(suit.seam(place).broken_count()) / F64(place.count))
}

// The cloth's pull at each stitch of a seam, before the broken ones hand theirs on.
pub fn pulls_on(suit: Suit, place: Place, pose: Pose) -> List<Size> {
  fastenings = suit.seam(place).fastenings
  stretch = stretches(suit, place, pose)
  List.filled_by(place.count, at => fastenings[at].thread.load_at(stretch[at]))
}

// Gives every stitch and button the load that this pose puts on it.
pub fn pull(edit suit: Suit, pose: Pose) {
  claim same_states(old suit, suit, none) and same_threads_and_limits(old suit, suit)
  claim suit.broken_count() == old suit.broken_count()
  claim every place: Place { suit.seam(place).carries(pulls_on(old suit, place, pose)) }

  pulls = Place.all.map(place => pulls_on(suit, place, pose))
  for index, place in Place.all { suit.bear(place, pulls[index]) }
}

// The suit as this pose loads it, before anything has had time to snap.
pub fn pulled(take suit: Suit, pose: Pose) -> Suit {
  pull(edit suit, pose)
  suit
}

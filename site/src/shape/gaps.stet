// How wide the seams are drawn. A seam that holds only grins, and a rip opens like an eye.
import math { pi }
import ../rules/cloth
import ../rules/pattern { Place, Spot }
import ../rules/pose { Pose }
import ../rules/suit { Suit }
import ../rules/thread { Thread }

// For each seam, how far its edges stand from its line at each stitch.
pub type Gaps { seams: List<List<F64>> }

pub fn Gaps.new() -> Gaps {
  Gaps { seams: Place.all.map(place => List.filled(place.count, 0.0)) }
}

pub fn Gaps.along(self, place: Place) -> [F64] { @seams[Int(place)] }

// The cloth takes a moment to fall open, or to be drawn shut.
pub fn Gaps.follow(edit self, suit: Suit, pose: Pose, seconds: F64) {
  share = 1.0 - (-22.0 * seconds).exp()
  for place in Place.all {
    edit widths = @seams[Int(place)]
    for at, wanted in settled_widths(suit, place, pose) {
      widths[at] += (wanted - widths[at]) * share
    }
  }
}

fn settled_widths(suit: Suit, place: Place, pose: Pose) -> List<F64> {
  seam = suit.seam(place)
  demands = cloth.demands(place, pose)
  List.filled_by(place.count, at => {
    fastening = seam.fastenings[at]
    demand = min(demands[at], 1.2)
    grin = widest_grin(fastening.thread) * demand
    if fastening.is_holding() { return grin * (0.4 + 0.6 * min(fastening.strain(), 1.2)) }

    (up, down) = seam.steps_to_holders(at)
    openness = F64(up * down).sqrt() / F64(place.count + 1) * 2.0
    taper = (pi * Spot { place, at }.along()).sin().sqrt()
    taper * (grin * 0.5 + 2.0 + widest_rip(place) * openness * (0.6 + 0.35 * demand))
  })
}

table widest_grin(thread: Thread) -> F64 {
  :loose   => 10.0
  :tight   => 4.0
  :elastic => 8.0
}

table widest_rip(place: Place) -> F64 {
  :seat                 => 30.0
  :back or :leg         => 24.0
  :sleeve or :waistcoat => 19.0
}

test "loose stitches grin wider than tight ones, and a rip is widest in its middle" {
  var suit = Suit()
  pose = Pose { bow: 0.7 }
  cloth.pull(edit suit, pose)
  grin = settled_widths(suit, :seat, pose)[5]
  expect grin > 2.0 * settled_widths(suit, :back, pose)[5]

  for _ in 0..3 { _ = suit.snap_worst() }
  widths = settled_widths(suit, :seat, pose)
  expect widths[5] > max(widths[4], widths[6]) and min(widths[4], widths[6]) > grin
}

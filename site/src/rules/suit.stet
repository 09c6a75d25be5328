// The whole suit, and the rules about what may break. Other files can read a suit, but they can
// change one only through the methods here.
import ./pattern { Place, Spot, all_spots, limit_of }
import ./seam { Fastening, Seam }
import ./sewing { Sewing }
import ./thread { Thread }

pub type Suit { pub readonly seams: List<Seam> }
  claim @seams.size == Place.all.size
  claim every place in Place.all { @seams[Int(place)].fastenings.size == place.count }

  // Each one's limit is the pattern's, for the thread that it's sewn with.
  claim every place in Place.all {
    every at, it in @seams[Int(place)].fastenings {
      it.limit == limit_of(Spot { place, at }, it.thread)
    }
  }

  // Whatever breaks was past its own limit, nothing else was further past, and it won any tie.
  claim every method { only_the_worst_broke(old self, self) }

  // What's broken stays broken until it's mended.
  claim every method except [sew] { nothing_healed(old self, self) }

  // Only the player decides what anything is sewn with, and so what its limit is.
  claim every method except [sew, undo] { same_threads_and_limits(old self, self) }

// The suit as the tailor delivered it.
pub fn Suit.new() -> Suit {
  Suit { seams: Place.all.map(place => sewn(place, place.delivered_in)) }
}

fn sewn(place: Place, thread: Thread) -> Seam {
  Seam(thread, List.filled_by(place.count, at => limit_of(Spot { place, at }, thread)))
}

pub fn Suit.seam(self, place: Place) -> read Seam { @seams[Int(place)] }
pub fn Suit.at(self, spot: Spot) -> Fastening { @seams[Int(spot.place)].fastenings[spot.at] }

pub fn Suit.broken_count(self) -> Int {
  claim result <= all_spots().size

  prove every place: Place { @seam(place).broken_count() <= place.count }
  @seams.sum(seam => seam.broken_count())
}

// How many are in a thread other than the one that they were delivered in.
pub fn Suit.altered_count(self) -> Int {
  all_spots().count(spot => @at(spot).thread != spot.place.delivered_in)
}

pub fn Suit.greatest_strain(self) -> F64 {
  var greatest = 0.0
  for seam in @seams {
    for fastening in seam.fastenings { greatest = max(greatest, fastening.strain()) }
  }

  greatest
}

// Loads one seam afresh. However hard the pull, nothing breaks until `snap_worst` is called.
pub fn Suit.bear(edit self, place: Place, pulls: [Size]) {
  require pulls.size == place.count
  claim same_states(old self, self, none) and @broken_count() == old @broken_count()
  claim @seam(place).carries(pulls)
  claim every other: Place { other == place or @seam(other) == (old self).seam(other) }

  @seams[Int(place)].bear(pulls)
}

// The stitch or button that's furthest past its own limit, if any is past it. A tie goes to the
// first in the pattern.
pub fn Suit.worst(self) -> Spot? {
  claim if result is some(spot) { is_worst(self, spot) } else { is_none_past(self, 0) }

  var worst: Spot? = none, furthest = 0
  for index, place in Place.all {
    for at, fastening in @seam(place).fastenings {
      // The search has covered the earlier seams, and this one as far as `at`.
      invariant is_worst_so_far(self, worst, furthest, index, at)

      if fastening.excess() > furthest {
        worst = Spot { place, at }
        furthest = fastening.excess()
      }
    }
  }

  worst
}

// Breaks the worst stitch or button, and no other, and says which it was.
pub fn Suit.snap_worst(edit self) -> Spot? {
  claim (result is none) == is_none_past(old self, 0)
  claim if result is some(spot) { is_worst(old self, spot) and not @at(spot).is_holding() }
  claim same_states(old self, self, result)
  claim @broken_count() == old @broken_count() + Int(result is not none)
  claim every place: Place {
    @seam(place).broken_count()
      == (old self).seam(place).broken_count() + Int(result?.place == some(place))
  }

  claim every place: Place {
    every pulls: List<Size> {
      if (old self).seam(place).carries(pulls) { @seam(place).carries(pulls) }
    }
  }

  spot = try @worst()
  @seams[Int(spot.place)].snap(spot.at)
  spot
}

// Mends or replaces one stitch or button, and leaves the rest alone.
pub fn Suit.sew(edit self, spot: Spot, thread: Thread) {
  require spot.at < spot.place.count
  claim @at(spot).is_holding() and @at(spot).thread == thread
  claim every other: Spot {
    if is_real(other) and other != spot { @at(other) == old @at(other) }
  }

  claim every place: Place {
    @seam(place).broken_count() <= (old self).seam(place).broken_count()
  }

  @seams[Int(spot.place)].sew(spot.at, thread, limit_of(spot, thread))
}

// Gives back the threads that a sewing replaced. Whatever has broken since stays broken, and
// whatever it mended goes on holding.
pub fn Suit.undo(edit self, sewing: Sewing) {
  claim sewing.is_taken_back(old self, self)
  claim every place: Place {
    @seam(place).broken_count() == (old self).seam(place).broken_count()
  }

  spots = all_spots()
  for done, spot in spots {
    // Those so far have their threads back, and the rest are as they were.
    invariant every it: Spot {
      if is_real(it) {
        restored = if spots[..done].has(it) { sewing.replaced.get(it) } else { none }
        @at(it).thread == (restored else (old self).at(it).thread)
      }
    }

    thread = sewing.replaced.get(spot) else continue
    @seams[Int(spot.place)].rethread(spot.at, thread, limit_of(spot, thread))
  }
}

pub spec fn is_real(spot: Spot) -> Bool { spot.at < spot.place.count }

pub spec fn is_none_past(suit: Suit, margin: Int) -> Bool {
  every spot: Spot {
    if is_real(spot) { suit.at(spot).load <= suit.at(spot).limit + margin }
  }
}

pub spec fn is_worst(suit: Suit, spot: Spot) -> Bool {
  is_real(spot)
    and suit.at(spot).state == :holding
    and suit.at(spot).load > suit.at(spot).limit
    and is_none_past(suit, suit.at(spot).load - suit.at(spot).limit)
    and wins_any_tie(suit, spot)
}

// Whether all that come before it in the pattern are less far past their limits.
spec fn wins_any_tie(suit: Suit, spot: Spot) -> Bool {
  is_real(spot) and every other: Spot {
    if is_real(other) and comes_before(other, Int(spot.place), spot.at) {
      suit.at(other).load - suit.at(other).limit < suit.at(spot).load - suit.at(spot).limit
    }
  }
}

// Whether it comes before number `at` of seam number `index`.
spec fn comes_before(spot: Spot, index: Int, at: Int) -> Bool {
  Int(spot.place) < index or (Int(spot.place) == index and spot.at < at)
}

// Whether `worst` is right for the spots that come before number `at` of seam number `index`.
spec fn is_worst_so_far(suit: Suit, worst: Spot?, furthest: Int, index: Int, at: Int) -> Bool {
  is_measured = match worst {
    some(spot) => wins_any_tie(suit, spot) and furthest > 0 and furthest == suit.at(spot).excess()
    none => furthest == 0
  }

  is_measured and every spot: Spot {
    if is_real(spot) and comes_before(spot, index, at) { suit.at(spot).excess() <= furthest }
  }
}

// Whether just these have been sewn, so that they hold in this thread, and the rest are untouched.
pub spec fn sewn_just_at(was: Suit, now: Suit, spots: [Spot], thread: Thread) -> Bool {
  every spot: Spot {
    if is_real(spot) {
      if spots.has(spot) {
        now.at(spot).state == :holding and now.at(spot).thread == thread
      } else {
        now.at(spot) == was.at(spot)
      }
    }
  }
}

// Whether all that was broken now holds in this thread, and all that held is untouched.
pub spec fn mended_with(was: Suit, now: Suit, thread: Thread) -> Bool {
  every spot: Spot {
    if is_real(spot) {
      if was.at(spot).state == :broken {
        now.at(spot).state == :holding and now.at(spot).thread == thread
      } else {
        now.at(spot) == was.at(spot)
      }
    }
  }
}

// Whether nothing is broken, the marked one is in this thread, and no other's thread has changed.
pub spec fn altered_and_mended(was: Suit, now: Suit, marked: Spot, thread: Thread) -> Bool {
  every spot: Spot {
    if is_real(spot) {
      now.at(spot).state == :holding
        and now.at(spot).thread == (if spot == marked { thread } else { was.at(spot).thread })
    }
  }
}

pub spec fn only_the_worst_broke(was: Suit, now: Suit) -> Bool {
  every spot: Spot {
    if is_real(spot) and was.at(spot).state == :holding and now.at(spot).state == :broken {
      is_worst(was, spot)
    }
  }
}

pub spec fn nothing_healed(was: Suit, now: Suit) -> Bool {
  every spot: Spot {
    if is_real(spot) and was.at(spot).state == :broken { now.at(spot).state == :broken }
  }
}

pub spec fn same_threads_and_limits(was: Suit, now: Suit) -> Bool {
  every spot: Spot {
    if is_real(spot) {
      now.at(spot).thread == was.at(spot).thread and now.at(spot).limit == was.at(spot).limit
    }
  }
}

// Whether nothing has broken or been mended, apart from the one at `but_for`.
pub spec fn same_states(was: Suit, now: Suit, but_for: Spot?) -> Bool {
  every spot: Spot {
    if is_real(spot) and but_for != some(spot) { now.at(spot).state == was.at(spot).state }
  }
}

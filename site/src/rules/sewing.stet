// What one sewing did to the threads, which is all that it takes to undo it.
import ./pattern { Spot, all_spots }
import ./suit { Suit, is_real, same_states, same_threads_and_limits }
import ./thread { Thread }

// For each stitch or button that it put in another thread, the thread that was there just before.
pub data Sewing { replaced: Map<Spot, Thread> = Map() }

pub fn Sewing.between(was: Suit, now: Suit) -> Sewing {
  claim result.is_between(was, now)
  claim result.counts() == not same_threads_and_limits(was, now)

  var sewing = Sewing {}
  sewing.extend(was, now)
  sewing
}

// Adds the next part of a stroke. One that the stroke has put back as it found it is left out.
pub fn Sewing.extend(edit self, was: Suit, now: Suit) {
  claim every start: Suit {
    if (old self).is_between(start, was) { @is_between(start, now) }
  }

  spots = all_spots()
  before = copy @replaced
  for done, spot in spots {
    // Those so far are up to date, and the rest are as they were.
    invariant every it: Spot {
      if spots[..done].has(it) and was.at(it).thread != now.at(it).thread {
        first = before.get(it) else was.at(it).thread
        @replaced.get(it) == (if first == now.at(it).thread { none } else { some(first) })
      } else {
        @replaced.get(it) == before.get(it)
      }
    }

    if was.at(spot).thread == now.at(spot).thread { continue }
    first = before.get(spot) else was.at(spot).thread
    if first == now.at(spot).thread { @replaced.swap_remove(spot) } else { @replaced[spot] = first }
  }
}

// A sewing that changed no thread doesn't count.
pub fn Sewing.counts(self) -> Bool { not @replaced.is_empty() }

pub fn Sewing.overlaps(self, other: Sewing) -> Bool {
  claim result == any spot: Spot { @replaced.has(spot) and other.replaced.has(spot) }

  @replaced.any((spot, _) => other.replaced.has(spot))
}

// Whether it has just those whose threads differ, each with the thread that it had at first.
pub spec fn Sewing.is_between(self, was: Suit, now: Suit) -> Bool {
  every spot: Spot {
    if is_real(spot) and was.at(spot).thread != now.at(spot).thread {
      @replaced.get(spot) == some(was.at(spot).thread)
    } else {
      not @replaced.has(spot)
    }
  }
}

// Whether the threads that it replaced are back, no other has changed, and nothing has been mended
// or broken.
pub spec fn Sewing.is_taken_back(self, was: Suit, now: Suit) -> Bool {
  same_states(was, now, none) and every spot: Spot {
    if is_real(spot) {
      now.at(spot).thread == (@replaced.get(spot) else was.at(spot).thread)
    }
  }
}

// However he's been pulled about since, taking a sewing back leaves every thread and limit as it
// was just before. So the sewing before that can be taken back in the same way.
pub proof fn undoing_restores(sewing: Sewing, was: Suit, sewn: Suit, worn: Suit, undone: Suit) {
  require sewing.is_between(was, sewn),
    same_threads_and_limits(sewn, worn),
    sewing.is_taken_back(worn, undone)
  claim same_threads_and_limits(was, undone)
}

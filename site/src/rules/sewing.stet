// What one sewing did to the threads, which is all that it takes to undo it.
import ./pattern { Spot, all_spots }
import ./suit { Suit }
import ./thread { Thread }

// For each stitch or button that it put in another thread, the thread that was there just before.
pub data Sewing { replaced: Map<Spot, Thread> = Map() }

pub fn Sewing.between(was: Suit, now: Suit) -> Sewing {
  var sewing = Sewing {}
  sewing.extend(was, now)
  sewing
}

// Adds the next part of a stroke. One that the stroke has put back as it found it is left out.
pub fn Sewing.extend(edit self, was: Suit, now: Suit) {
  for spot in all_spots() {
    if was.at(spot).thread == now.at(spot).thread { continue }
    first = @replaced.get(spot) else was.at(spot).thread
    if first == now.at(spot).thread { @replaced.swap_remove(spot) } else { @replaced[spot] = first }
  }
}

// A sewing that changed no thread doesn't count.
pub fn Sewing.counts(self) -> Bool { not @replaced.is_empty() }

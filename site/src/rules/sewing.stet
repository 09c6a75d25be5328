// What one sewing did to the threads, which is all that it takes to undo it.
import ./pattern { Spot, all_spots }
import ./suit { Suit }
import ./thread { Thread }

// For each stitch or button that it put in another thread, the thread that was there just before.
pub data Sewing { replaced: Map<Spot, Thread> = Map() }

pub fn Sewing.between(was: Suit, now: Suit) -> Sewing {
  var sewing = Sewing {}
  for spot in all_spots() {
    if was.at(spot).thread != now.at(spot).thread { sewing.replaced[spot] = was.at(spot).thread }
  }

  sewing
}

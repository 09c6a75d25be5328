// The tailor's pattern: which seams the suit has, and what's behind each of them.
import ./thread { Thread }

// Everything that a gap can show. The gentleman himself is deliberately not on this list.
pub type Underlayer = stuffing | shirt | shorts

pub table Place | label: Str    | count: Size | delivered_in: Thread | hides: Underlayer {
  back          | "Back"        | 12          | :tight               | :stuffing
  sleeve        | "Sleeve"      | 10          | :tight               | :stuffing
  waistcoat     | "Waistcoat"   | 5           | :tight               | :shirt
  seat          | "Seat"        | 12          | :loose               | :shorts
  leg           | "Trouser leg" | 10          | :tight               | :shorts
}

// One stitch or button, counted from the top of its seam.
pub data Spot { place: Place, at: Size }

// How far down its seam it is, from 0 to 1.
pub fn Spot.along(self) -> F64 { (F64(@at) + 0.5) / F64(@place.count) }

pub fn Place.spots(self) -> List<Spot> {
  claim every spot: Spot {
    result.has(spot) == (spot.place == self and spot.at < @count)
  }

  List.filled_by(@count, at => Spot { place: self, at })
}

pub fn all_spots() -> List<Spot> {
  claim every spot: Spot { result.has(spot) == (spot.at < spot.place.count) }

  Place.all.flat_map(place => place.spots())
}

pub fn Place.has_buttons(self) -> Bool { self == :waistcoat }

// Such as "1 button" or "3 stitches".
pub fn Place.counted(self, count: Int) -> Text {
  if @has_buttons() {
    count.with_noun("button", "buttons")
  } else {
    count.with_noun("stitch", "stitches")
  }
}

// No two neighbors are quite as strong as each other. These are percents of the thread's strength.
const flaws: [Size; 13] = [104, 93, 110, 97, 90, 106, 95, 112, 100, 92, 108, 98, 114]

pub fn limit_of(spot: Spot, thread: Thread) -> Size {
  claim result > 0

  thread.strength * flaws[(spot.at + 3 * Int(spot.place)) % flaws.size] / 100
}

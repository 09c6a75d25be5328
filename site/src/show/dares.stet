// Things to try, from the easiest to the hardest.
import json { Json }
import ../rules/pattern { Place, all_spots }
import ./show { Show }

pub table Dare | title: Str            | detail: Str {
  glimpse      | "A Glimpse"           | "Break three stitches in the seat."
  gong         | "Dinner Is Served"    | "Lean him back, and hit the gong with a button."
  zipper       | "Like a Zipper"       | "Make all twelve in the seat race in one run."
  stuffed      | "Stuffing, No Shorts" | "Rip the whole back while the trousers hold."
  suspense     | "The Suspense"        | "Ease on and off to keep one run going for four seconds."
  duchess      | "Her Grace Is Amused" | "Greet the Duchess with nothing broken."
  rags         | "Rags"                | "Break every stitch and every button."
  savile_row   | "Savile Row"          | "Finish the morning exercises with nothing broken."
  in_time      | "A Stitch in Time"    | "Hail a cab with nothing broken, and at most four stitches or buttons altered."
}

pub Dare is Json

pub fn Dare.is_met(self, show: Show) -> Bool {
  runs = show.incidents.runs
  match self {
    :glimpse => broken_in(show, :seat) >= 3
    :gong => show.gong_rung_at is not none
    :zipper =>
      runs.any(run => run.place == :seat and run.count == Place.seat.count and run.is_racing())
    :stuffed => show.attempt == :won
    :suspense => runs.any(run => run.seconds() >= 4.0)
    :duchess => show.triumph?.routine == :duchess
    :rags => show.man.suit.broken_count() == all_spots().size
    :savile_row => show.triumph?.routine == :exercises
    :in_time => show.triumph is some(act) and act.routine == :cab and act.is_thrifty
  }
}

fn broken_in(show: Show, place: Place) -> Size { show.man.suit.seam(place).broken_count() }

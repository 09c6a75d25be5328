import ../rules/pose { Pose }
import ../rules/thread { Thread }
import ./routine { Routine }

// Plays on for a time, and lists the dares that were met at any point.
fn met_within(edit show: Show, seconds: F64) -> List<Dare> {
  var met = Set<Dare>()
  end = show.seconds + seconds
  while show.seconds < end {
    show.tick()
    for dare in Dare.all {
      if dare.is_met(show) { met.add(dare) }
    }
  }

  Dare.all.filter(dare => met.has(dare))
}

// The threads are for the back, the sleeve, the waistcoat, the seat and the leg.
fn sewn_with(threads: [Thread]) -> Show {
  var show = Show {}
  for i, place in Place.all { show.sew(place.spots(), threads[i]) }
  show
}

fn met_by(routine: Routine, take show: Show) -> List<Dare> {
  show.perform(routine)
  met_within(edit show, 10.0)
}

const savile_row: [Thread; 5] = [:elastic, :loose, :tight, :elastic, :loose]

test "the routines alone win no more than a glimpse" {
  expect met_by(:duchess, Show {}) == [:glimpse]
  expect met_by(:sixpence, Show {}) == [:glimpse]
  expect met_by(:exercises, Show {}) == [:glimpse]
  expect met_by(:cab, Show {}) == []
}

test "the thread in the seat decides what greeting the Duchess wins" {
  expect met_by(:duchess, sewn_with([:tight, :tight, :tight, :tight, :tight]))
    == [:glimpse, :zipper]
  expect met_by(:duchess, sewn_with([:tight, :tight, :tight, :elastic, :tight])) == [:stuffed]
  expect met_by(:duchess, sewn_with([:elastic, :tight, :tight, :elastic, :tight])) == [:duchess]
}

test "the morning exercises can be survived, but not with one thread all over" {
  expect met_by(:exercises, sewn_with(savile_row)) == [:savile_row]
  for thread in Thread.all {
    expect not met_by(:exercises, sewn_with(List.filled(5, thread))).has(:savile_row)
  }
}

test "mending on the way doesn't count as nothing broken, and nor does stopping early" {
  var show = Show {}
  show.perform(:duchess)
  _ = met_within(edit show, 4.0)
  show.sew(all_spots(), :elastic)
  expect met_within(edit show, 6.0) == [] and show.man.suit.broken_count() == 0

  show.perform(:duchess)
  _ = met_within(edit show, 7.0)
  show.hold(Pose {})
  expect met_within(edit show, 3.0) == []
}

test "a suit that's already torn can't triumph, even if nothing more breaks" {
  var show = Show {}
  show.hold(Pose { reach: 1.0 })
  _ = met_within(edit show, 2.0)
  show.sew(Place.seat.spots() + Place.back.spots(), :elastic)
  torn = show.man.suit.broken_count()
  show.perform(:duchess)
  expect met_within(edit show, 10.0) == [] and show.man.suit.broken_count() == torn > 0
}

test "leaning back rings the gong, and two hard poses leave him in rags" {
  var show = Show {}
  show.hold(Pose { bow: -1.0 })
  expect met_within(edit show, 3.0) == [:gong]
  show.hold(Pose { bow: 1.0, squat: 1.0, reach: 1.0 })
  expect met_within(edit show, 4.0).has(:rags)
}

test "a player who eases off after each snap keeps the seat ticking for four seconds" {
  var show = Show {}
  for _ in 0..200 {
    since_snap = show.seconds - (show.incidents.runs.first()?.ended else -1.0)
    bow = 0.68 + 0.025 * F64(show.man.suit.broken_count())
    show.hold(Pose { bow: if since_snap < 0.2 { bow - 0.3 } else { bow } })
    _ = met_within(edit show, 0.05)
  }

  expect Dare.suspense.is_met(show)
}

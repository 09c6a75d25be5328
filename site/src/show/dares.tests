import ../rules/pattern { Spot }
import ../rules/pose { Pose, back_and_reaching, utmost }
import ../rules/sewing { Sewing }
import ../rules/thread { Thread }
import ./routine { Routine }

// Plays on for a time, and lists the dares that were met at any point.
fn met_within(edit show: Show, seconds: F64) -> List<Dare> {
  var met = Set<Dare>()
  end = show.seconds + seconds
  while show.seconds < end {
    show.tick()
    for dare in Dare.all {
      if dare.is_met(show) { met.add(dare) }
    }
  }

  Dare.all.filter(dare => met.has(dare))
}

// The threads are for the back, the sleeve, the waistcoat, the seat and the leg.
fn sewn_with(threads: [Thread]) -> Show {
  var show = Show()
  for i, place in Place.all { show.sew(place.spots(), threads[i]) }
  show
}

fn met_by(routine: Routine, take show: Show) -> List<Dare> {
  show.perform(routine)
  met_within(edit show, 10.0)
}

const savile_row: [Thread; 5] = [:elastic, :loose, :tight, :elastic, :loose]

test "the routines alone win no more than a glimpse" {
  expect met_by(:duchess, Show()) == [:glimpse]
  expect met_by(:sixpence, Show()) == [:glimpse]
  expect met_by(:exercises, Show()) == [:glimpse]
  expect met_by(:cab, Show()) == []
}

test "the thread in the seat decides what greeting the Duchess wins" {
  expect met_by(:duchess, sewn_with([:tight, :tight, :tight, :tight, :tight]))
    == [:glimpse, :zipper]
  expect met_by(:duchess, sewn_with([:tight, :tight, :tight, :elastic, :tight])) == [:stuffed]
  expect met_by(:duchess, sewn_with([:elastic, :tight, :tight, :elastic, :tight])) == [:duchess]
}

test "the morning exercises can be survived, but not with one thread all over" {
  expect met_by(:exercises, sewn_with(savile_row)) == [:savile_row]
  for thread in Thread.all {
    expect not met_by(:exercises, sewn_with(List.filled(5, thread))).has(:savile_row)
  }
}

test "mending on the way doesn't count as nothing broken, and nor does stopping early" {
  var show = Show()
  show.perform(:duchess)
  _ = met_within(edit show, 4.0)
  show.sew(all_spots(), :elastic)
  expect met_within(edit show, 6.0) == [] and show.man.suit.broken_count() == 0

  show.perform(:duchess)
  _ = met_within(edit show, 7.0)
  show.hold(Pose {})
  expect met_within(edit show, 3.0) == []
}

test "a suit that's already torn can't triumph, even if nothing more breaks" {
  var show = Show()
  show.hold(Pose { reach: 1.0 })
  _ = met_within(edit show, 2.0)
  show.sew(Place.seat.spots() + Place.back.spots(), :elastic)
  torn = show.man.suit.broken_count()
  show.perform(:duchess)
  expect met_within(edit show, 10.0) == [] and show.man.suit.broken_count() == torn > 0
}

test "leaning back rings the gong, and two hard poses leave him in rags" {
  var show = Show()
  show.hold(Pose { bow: -1.0 })
  expect met_within(edit show, 3.0) == [:gong]
  show.hold(utmost)
  expect met_within(edit show, 4.0).has(:rags)
}

test "a player who eases off after each snap keeps the seat ticking for four seconds" {
  var show = Show()
  for _ in 0..200 {
    since_snap = show.seconds - (show.incidents.runs.first()?.ended else -1.0)
    bow = 0.68 + 0.025 * F64(show.man.suit.broken_count())
    show.hold(Pose { bow: if since_snap < 0.2 { bow - 0.3 } else { bow } })
    _ = met_within(edit show, 0.05)
  }

  expect Dare.suspense.is_met(show)
}

const culprits = [
  Spot { place: :sleeve, at: 1 },
  Spot { place: :sleeve, at: 3 },
  Spot { place: :waistcoat, at: 2 },
  Spot { place: :waistcoat, at: 3 },
]

fn altered_for_a_cab() -> Show {
  var show = Show()
  show.sew(culprits, :elastic)
  show
}

test "four alterations win A Stitch in Time as the cab ends" {
  var show = altered_for_a_cab()
  show.perform(:cab)
  expect met_within(edit show, 5.9) == [] and met_within(edit show, 0.2) == [:in_time]
}

test "a fifth alteration spoils a cab, even if it's put back before any time has passed" {
  var show = altered_for_a_cab()
  show.perform(:cab)
  _ = met_within(edit show, each(0.0, 0.5, 5.9))
  spots = Place.leg.spots()[..each(1, 10)]
  show.sew(spots, :elastic)
  show.sew(spots, :tight)
  expect met_within(edit show, 7.0) == [] and show.incidents.runs.is_empty()

  // The next cab is judged afresh.
  expect met_by(:cab, show) == [:in_time]
}

test "a fifth alteration counts if it's there as the cab begins, and tight is one in the seat" {
  var show = altered_for_a_cab()
  show.sew(Place.seat.spots()[..1], :tight)
  show.perform(:cab)
  show.sew(Place.seat.spots(), :loose)
  expect met_within(edit show, 7.0) == [] and show.incidents.runs.is_empty()
}

test "a fifth alteration that's undone spoils only a cab that had begun" {
  is_undone_first = each(true, false)
  var show = altered_for_a_cab()
  show.sew(Place.leg.spots(), :elastic)
  slip = Sewing.between(altered_for_a_cab().man.suit, show.man.suit)
  if is_undone_first { show.undo(slip) }
  show.perform(:cab)
  if not is_undone_first { show.undo(slip) }
  expect met_within(edit show, 7.0).has(:in_time) == is_undone_first
  expect show.incidents.runs.is_empty()
}

test "a fifth alteration that's brought back by undoing spoils a cab" {
  var show = altered_for_a_cab()
  show.perform(:cab)
  show.undo(Sewing { replaced: Map.of_pairs([(Spot { place: :leg, at: 9 }, Thread.elastic)]) })
  expect met_within(edit show, 7.0) == [] and show.incidents.runs.is_empty()
}

test "undoing that swaps one of four alterations for another doesn't spoil a cab" {
  var show = altered_for_a_cab()
  show.sew(culprits[..1], :tight)
  show.sew(Place.seat.spots()[..1], :tight)
  show.perform(:cab)
  show.undo(Sewing.between(altered_for_a_cab().man.suit, show.man.suit))
  expect met_within(edit show, 7.0) == [:in_time]
}

test "whole seams in elastic get him a cab unbroken, but win nothing" {
  var show = sewn_with([:tight, :elastic, :elastic, :loose, :tight])
  show.perform(:cab)
  expect met_within(edit show, 7.0) == [] and show.incidents.runs.is_empty()
}

test "a cab in which one snapped wins nothing, though that's altered at once and no more go" {
  var show = Show()
  show.sew(culprits[..3], :elastic)
  show.perform(:cab)
  while show.snap is none { show.tick() }
  show.alter_and_mend(culprits[3], :elastic)
  expect met_within(edit show, 7.0) == [] and show.man.suit.broken_count() == 0
}

// Bows and stretches until this many stitches are broken in the back.
fn rip_back_to(edit show: Show, broken: Int) {
  show.hold(Pose { bow: 1.0, reach: 1.0 })
  for _ in 0..1200 {
    if broken_in(show, :back) < broken { show.tick() }
  }

  expect broken_in(show, :back) == broken
}

test "mending all but one stitch of the back doesn't start a new attempt" {
  var show = Show()
  show.perform(:duchess)
  expect met_within(edit show, 10.0) == [:glimpse] and broken_in(show, :back) == 12
  show.sew(Place.seat.spots(), :elastic)
  show.sew(Place.back.spots()[1..], :tight)
  rip_back_to(edit show, 12)
  expect tears_in(show).trousers == 0 and not Dare.stuffed.is_met(show)
}

test "trousers that tear partway through an attempt spoil it, though they're mended" {
  var show = sewn_with([:loose, :tight, :tight, :elastic, :tight])
  rip_back_to(edit show, 2)
  expect tears_in(show).trousers == 0
  show.hold(Pose { squat: 1.0 })
  _ = met_within(edit show, 3.0)
  expect tears_in(show).back < 12 and tears_in(show).trousers > 0
  show.hold(Pose {})
  _ = met_within(edit show, 2.0)
  show.sew(Place.seat.spots() + Place.leg.spots(), :elastic)
  rip_back_to(edit show, 12)
  expect tears_in(show).trousers == 0 and not Dare.stuffed.is_met(show)
}

test "a torn sleeve, lost buttons and a partly mended back don't spoil an attempt" {
  var show = sewn_with([:loose, :tight, :tight, :elastic, :tight])
  show.hold(back_and_reaching)
  _ = met_within(edit show, 3.0)
  expect broken_in(show, :sleeve) == 10 and broken_in(show, :waistcoat) == 5
  rip_back_to(edit show, 8)
  show.sew(Place.back.spots()[4..7], :loose)
  expect broken_in(show, :back) == 5
  rip_back_to(edit show, 11)
  expect not Dare.stuffed.is_met(show)
  rip_back_to(edit show, 12)
  expect Dare.stuffed.is_met(show)
}

// How many stitches were broken at one moment.
data Tears { back: Int, trousers: Int }

fn tears_in(show: Show) -> Tears {
  Tears { back: broken_in(show, :back), trousers: broken_in(show, :seat) + broken_in(show, :leg) }
}

// Whether the back has ever gone from whole to all broken, with the trousers whole at every moment
// from its first snap to its last.
fn has_ripped_over_whole_trousers(history: [Tears]) -> Bool {
  for last, tears in history {
    if tears.back < 12 { continue }
    whole = history[..last].find_last_where(it => it.back == 0) else panic("a suit starts whole")
    if history[whole + 1..=last].all(it => it.trousers == 0) { return true }
  }

  false
}

table Strain | pose: Pose {
  bow        | Pose { bow: 1.0 }
  squat      | Pose { squat: 1.0 }
  stretch    | back_and_reaching
}

type UpToTwelve = Int where 1 <= it <= 12

type Repair = nothing | seam(Place, Thread) | stitch(Place, UpToTwelve) | trousers | everything

// The player bends him until so many have snapped, or for two seconds, and then makes a repair.
data Turn { strain: Strain, snaps: UpToTwelve, repair: Repair }

fn Repair.make(self, edit show: Show) {
  match self {
    :nothing => {}
    :seam(place, thread) => show.sew(place.spots(), thread)
    :stitch(place, number) => show.sew([Spot { place, at: number % place.count }], :tight)
    :trousers => show.sew(Place.seat.spots() + Place.leg.spots(), :elastic)
    :everything => show.mend(:tight)
  }
}

test "in any play, the back's dare is won just when it has ripped over whole trousers" (
  back: Thread,
  seat: Thread,
  turns: [Turn; 6],
) {
  var show = sewn_with([back, :tight, :tight, seat, :tight])
  var history: List<Tears> = [tears_in(show)]
  for turn in turns {
    show.hold(turn.strain.pose)
    enough = show.man.suit.broken_count() + turn.snaps
    for _ in 0..240 {
      show.tick()
      if history.last() != tears_in(show) { history.push(tears_in(show)) }
      expect Dare.stuffed.is_met(show) == has_ripped_over_whole_trousers(history)
      if show.man.suit.broken_count() == enough { break }
    }

    turn.repair.make(edit show)
    history.push(tears_in(show))
    expect Dare.stuffed.is_met(show) == has_ripped_over_whole_trousers(history)
  }
}

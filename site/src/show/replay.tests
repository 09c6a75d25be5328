import ../rules/pattern { Place }
import ./studio { Studio }

fn Studio.replay(self, place: Place) -> Replay {
  run = @show.incidents.runs.first_where(run => run.place == place) else panic("no such run")
  Replay.of(@film, run) else panic("it wasn't filmed")
}

fn Replay.holding_in(self, place: Place) -> Int {
  place.count - @scene().suit.seam(place).broken_count()
}

// Steps through every later snap, and lists their numbers in the seam.
fn numbers_of_later_snaps(edit replay: Replay) -> List<Int> {
  var numbers = List<Int>()
  while replay.step(:later) is not none {
    numbers.push((replay.marked() else panic("it's just after a snap")).broke.spot.at + 1)
  }

  numbers
}

test "a run that raced plays at an eighth of real speed, and any other at half" {
  (place, ticks) = each((Place.back, 15), (Place.seat, 60))
  var replay = Studio.performing(:duchess, 9.0).replay(place)
  _ = replay.advance(1.001)
  expect replay.at == ticks
}

test "it waits at its end, where Play starts it over, and stands still while it's paused" {
  var replay = Studio.performing(:duchess, 9.0).replay(:back)
  expect (replay.holding_in(:back), replay.holding_in(:seat)) == (12, 1)
    and replay.caption() is none
  _ = replay.advance(60.0)
  expect (replay.holding_in(:back), replay.holding_in(:seat)) == (0, 0) and not replay.is_playing
  expect replay.caption() == "Snap 12 of 12: Back, stitch 1, 9292 g against a limit of 1830 g"

  replay.play_or_pause()
  expect replay.at == 0 and replay.is_playing and replay.caption() is none
  _ = replay.advance(1.001)
  replay.play_or_pause()
  expect replay.advance(60.0) == [] and replay.at == 15
}

test "each snap sounds once as it passes, in whichever seam, and nothing else does" {
  var replay = Studio.performing(:duchess, 9.0).replay(:back)
  cues = List.filled_by(80, _ => replay.advance(0.1)).flat_map(it => it)
  expect cues.filter(cue => cue != :snap(:loose, 12))
    == List.filled_by(12, i => Cue.snap(:tight, i + 1))
  expect cues.size == 13
}

test "stepping goes by the run's own snaps, and stops at the first and the last" {
  var replay = Studio.performing(:duchess, 9.0).replay(:seat)
  expect replay.step(:earlier) is none and replay.is_playing
  expect replay.step(:later) == Cue.snap(:loose, 1) and not replay.is_playing
  expect replay.caption() == "Snap 1 of 12: Seat, stitch 6, 573 g against a limit of 502 g"
  expect replay.holding_in(:seat) == 11 and replay.nearest_snap(:earlier) is none
  expect numbers_of_later_snaps(edit replay) == [5, 7, 8, 4, 3, 9, 2, 1, 10, 11, 12]
  expect replay.caption() == "Snap 12 of 12: Seat, stitch 12, 828 g against a limit of 604 g"
  expect replay.step(:earlier) is none and replay.holding_in(:seat) == 1
}

test "from between two snaps, the earlier is the one that's marked" {
  var replay = Studio.performing(:cab, 7.0).replay(:waistcoat)
  _ = replay.advance(0.8)
  caption = replay.caption()
  expect (caption else "").starts_with("Snap 1 of 5: Waistcoat, button 3, ") and replay.at > 30
  _ = replay.step(:earlier)
  expect replay.caption() == caption and replay.at == 30 and not replay.is_playing
}

test "a run that's still going on is replayed as far as it has got" {
  studio = Studio.performing(:duchess, 3.7)
  var replay = studio.replay(:seat)
  expect numbers_of_later_snaps(edit replay) == [6, 5, 7, 8]
  expect (replay.caption() else "").starts_with("Snap 4 of 4: ")
  replay.play_or_pause()
  _ = replay.advance(60.0)
  expect replay.scene() == studio.show.scene()
}

test "sewing that was done then shows, and the next run in that seam is neither marked nor counted" {
  var studio = Studio.performing(:cab, 1.92)
  first = copy studio.show.incidents.runs[0]
  studio.show.sew(Place.sleeve.spots(), :loose)
  studio.wait(2.0)
  studio.show.sew(Place.sleeve.spots(), :elastic)
  studio.wait(2.0)

  var replay = Replay.of(studio.film, first) else panic("it was filmed")
  expect numbers_of_later_snaps(edit replay) == [2, 3]
  expect replay.scene().suit.seam(:sleeve).only_thread() == :tight
  replay.play_or_pause()
  _ = replay.advance(60.0)
  expect replay.scene().suit.seam(:sleeve).only_thread() == :loose
    and replay.holding_in(:sleeve) < 10
  expect (replay.caption() else "").starts_with("Snap 2 of 2: Sleeve, stitch 3, ")
}

import ../rules/pose { back_and_reaching }

fn Show.wait(edit self, seconds: F64) {
  end = @seconds + seconds
  while @seconds < end { @tick() }
}

test "each button is on the waistcoat or on the floor, and never both" {
  var show = Show()
  show.hold(Pose { bow: -1.0 })
  show.wait(3.0)
  show.hold(at_ease)
  show.wait(2.0)
  expect show.lost_buttons.map(button => button.spot.at).sorted() == [0, 1, 2, 3, 4]
  show.sew([Spot { place: :waistcoat, at: 1 }, Spot { place: :seat, at: 2 }], :elastic)
  expect show.lost_buttons.map(button => button.spot.at).sorted() == [0, 2, 3, 4]
  show.mend(:loose)
  expect show.lost_buttons.is_empty()
}

test "a racing rip is spelled out once, and the fuss then clears" {
  var show = Show()
  show.hold(Pose { reach: 1.0 })
  show.wait(0.9)
  expect show.fuss.words.count(word => word.text == "RRRRIP!") == 1
  show.hold(at_ease)
  show.wait(4.0)
  expect show.fuss == Fuss {}
}

test "he's ashamed while the shorts are on show, and excuses himself once the rip has stopped" {
  var show = Show()
  show.hold(Pose { bow: 0.8 })
  show.wait(1.2)
  expect show.mood.words() is none and show.mood.shock > 0.5
  show.wait(2.0)
  expect show.mood.words() == "Is there a draught in here?" and show.mood.shame > 0.99
  show.hold(at_ease)
  show.wait(3.0)
  expect show.mood.words() is none and show.mood.shame > 0.99
  show.mend(:tight)
  show.wait(2.0)
  expect show.mood.shame < 0.01
}

test "he boasts only if a routine leaves the suit whole" {
  is_elastic = each(true, false)
  var show = Show()
  if is_elastic { show.sew(all_spots(), :elastic) }
  show.perform(:duchess)
  expect show.mood.words() == "Your Grace."
  show.wait(8.2)
  expect (show.mood.words() == "Impeccable.") == is_elastic
}

test "the suit is silent at ease, creaks as it tightens, and then each snap is heard" {
  var show = Show()
  show.wait(1.0)
  expect show.cues == []
  show.hold(Pose { reach: 1.0 })
  show.wait(2.0)
  expect show.cues[0] is :creak(_)
  expect show.cues.filter(cue => cue is :snap(_, _))
    == List.filled_by(10, i => Cue.snap(:tight, i + 1))
}

test "taking hold of his head, just short of a rip, doesn't tip him over it" {
  var show = Show()
  for percent in 0..=61 {
    show.hold(Pose { bow: F64(percent) / 100.0 })
    show.wait(0.05)
  }

  show.wait(0.5)
  head = show.figure().head()
  aim = show.aim([Grip { handle: :head, from: show.man.pose, start: head, end: head }])
  for _ in 0..400 { show.tick(pulled: aim) }
  expect show.man.suit.broken_count() == 0
}

test "a scene has the snap of its own tick, and no earlier one" {
  var show = Show()
  show.hold(Pose { reach: 1.0 })
  var counts = List<Int>()
  for _ in 0..240 {
    show.tick()
    if show.scene().snap is some(snap) { counts.push(snap.run.count) }
  }

  expect counts == List.filled_by(10, i => i + 1)
}

test "an alteration rethreads one, broken or not, and mends the rest in their own threads" {
  var show = Show()
  show.sew(Place.seat.spots()[4..8], :tight)
  show.sew(Place.waistcoat.spots()[..1], :loose)
  show.hold(Pose { bow: 1.0 })
  show.wait(3.0)
  show.hold(back_and_reaching)
  show.wait(3.0)
  was = copy show.man.suit
  expect Place.all.map(place => was.seam(place).broken_count()) == [12, 0, 5, 12, 0]

  (marked, thread) =
    (Spot { place: each(Place.seat, Place.leg), at: 5 }, each(Thread.tight, Thread.elastic))
  show.alter_and_mend(marked, thread)
  expect show.man.suit.broken_count() == 0 and show.lost_buttons.is_empty()
  for spot in all_spots() {
    expect show.man.suit.at(spot).thread
      == (if spot == marked { thread } else { was.at(spot).thread })
  }
}

// Sews, and returns what that did to the threads.
fn Show.sewing_of(edit self, spots: [Spot], thread: Thread) -> Sewing {
  was = copy @man.suit
  @sew(spots, thread)
  Sewing.between(was, @man.suit)
}

test "undoing gives each its own thread and limit back" {
  var show = Show()
  show.sew(Place.seat.spots()[4..8], :tight)
  show.sew(Place.seat.spots()[6..10], :elastic)
  was = copy show.man.suit
  show.undo(show.sewing_of(Place.seat.spots() + Place.leg.spots(), :tight))
  expect show.man.suit == was
}

test "buttons that popped since a sewing get their thread back, and stay on the floor" {
  var show = Show()
  sewing = show.sewing_of(Place.waistcoat.spots(), :loose)
  show.hold(back_and_reaching)
  show.wait(4.0)
  show.undo(sewing)
  buttons = show.man.suit.seam(:waistcoat)
  expect buttons.broken_count() == 5 and buttons.only_thread() == :tight
  expect show.lost_buttons.map(button => button.thread) == List.filled(5, Thread.tight)
}

test "undoing makes the needle's sound" {
  var show = Show()
  sewing = show.sewing_of(Place.leg.spots(), :elastic)
  _ = show.take_cues()
  show.undo(sewing)
  expect show.cues == [Cue.stitch]
}

test "undoing a mend doesn't rip it again" {
  var show = Show()
  show.hold(Pose { reach: 1.0 })
  show.wait(2.0)
  expect show.man.suit.seam(:sleeve).broken_count() == 10
  show.undo(show.sewing_of(Place.sleeve.spots(), :elastic))
  sleeve = show.man.suit.seam(:sleeve)
  expect sleeve.broken_count() == 0 and sleeve.only_thread() == :tight
}

test "a run that's under way stays one line in the book, though its seam's sewing is undone" {
  var show = Show()
  sewing = show.sewing_of(Place.seat.spots()[..1], :elastic)
  show.hold(Pose { bow: 0.8 })
  while show.man.suit.broken_count() < 3 { show.tick() }
  show.undo(sewing)
  show.wait(4.0)
  expect show.man.suit.seam(:seat).broken_count() == 7
  expect show.incidents.runs.filter(run => run.place == :seat).map(run => run.count) == [7]
}

// All that Undo can take back: the sewings that are over, and the strokes that are under way.
import ../rules/pattern { Spot, all_spots }
import ../rules/sewing { Sewing }
import ../rules/suit { Suit, is_real }
import ../rules/thread { Thread }
import ../shape/vector { Vector }
import ./history { History }

part proofs/undoable

// A stroke of the needle that's under way: where it has got to, and what it has sewn so far.
pub data Stroke { end: Vector, sewing: Sewing = Sewing {} }

// By their pointers' ids, in the order that they were pressed.
pub type Strokes = Map<Int, Stroke>

// A stroke's sewing joins the history when the stroke ends.
pub type Undoable { pub readonly history: History, pub readonly strokes: Strokes }
  // Ending a stroke never loses the way back to the delivered suit.
  claim every method except [record, extend_stroke, take_latest] {
    every suit: Suit {
      if (old self).can_go_back(suit) { @can_go_back(suit) }
    }
  }

pub fn Undoable.new() -> Undoable { Undoable { history: History(), strokes: Map() } }

pub fn Undoable.has_a_sewing(self) -> Bool {
  claim result == not @sewings().is_empty()

  not @history.sewings.is_empty() or @strokes.values().any(stroke => stroke.sewing.counts())
}

// Notes a sewing that was made all at once.
pub fn Undoable.record(edit self, was: Suit, now: Suit) {
  claim if (old self).can_go_back(was) { @can_go_back(now) }
  claim is_recorded(old self, self, was, now)

  sewing = Sewing.between(was, now)
  @end_strokes_sewn_over(sewing, none)
  @history.add([sewing])
  prove every spot: Spot {
    if is_real(spot) and (old self).can_go_back(was) { @leads_back(spot, now.at(spot).thread) }
  }
}

// Notes what a pointer's stroke has sewn on its way to `end`.
pub fn Undoable.extend_stroke(edit self, pointer: Int, end: Vector, was: Suit, now: Suit) {
  claim if (old self).can_go_back(was) { @can_go_back(now) }
  claim is_extended(old self, self, pointer, was, now)
  claim gains_those_sewn_over(old self, self, pointer, was, now)

  @end_strokes_sewn_over(Sewing.between(was, now), pointer)
  spec unextended = @strokes
  edit stroke = @strokes.get_or_insert(pointer, Stroke { end })
  stroke.end = end
  stroke.sewing.extend(was, now)
  prove every spot: Spot {
    if is_real(spot) and (old self).can_go_back(was) { @leads_back(spot, now.at(spot).thread) }
  } by {
    extending_leads_back(
      @history,
      unextended,
      @strokes,
      pointer,
      spot,
      was.at(spot).thread,
      now.at(spot).thread,
    )
  }
}

pub fn Undoable.end_stroke(edit self, pointer: Int) {
  if @strokes.get(pointer) is some(stroke) { @history.add([stroke.sewing]) }
  @strokes.retain((id, _) => id != pointer)
}

pub fn Undoable.end_strokes(edit self) {
  claim identical(@history.sewings, (old self).sewings()) and @strokes.is_empty()

  @history.add(@strokes.values().map(stroke => stroke.sewing))
  @strokes = Map()
}

// Ends every stroke first, so the latest may be one of theirs.
pub fn Undoable.take_latest(edit self) -> Sewing? {
  spec sewings = (old self).sewings()
  claim identical(result, sewings.last()) and @strokes.is_empty()
  claim identical(@history.sewings, sewings[..max(sewings.size - 1, 0)])

  @end_strokes()
  @history.take_latest()
}

// A stroke ends as soon as another sewing changes a thread that it put in, so that the other is
// undone first. `but_for` is the pointer that made that sewing, if any did.
fn Undoable.end_strokes_sewn_over(edit self, sewing: Sewing, but_for: Int?) {
  claim identical(
    @history.sewings,
    (old @history).followed_by(sewn_over(old @strokes, sewing, but_for)),
  )
  claim are_those_not_sewn_over(old @strokes, @strokes, sewing, but_for)
  claim every spot: Spot {
    every thread: Thread {
      if (old self).leads_back(spot, thread) { @leads_back(spot, thread) }
    }
  }

  @history.add(sewn_over(@strokes, sewing, but_for))
  @strokes.retain((id, stroke) => not is_sewn_over(id, stroke, sewing, but_for))
  prove every spot: Spot {
    every thread: Thread {
      if (old self).leads_back(spot, thread) { @leads_back(spot, thread) }
    }
  } by {
    ending_leads_back(old @history, @history, old @strokes, @strokes, sewing, but_for, spot, thread)
  }
}

fn is_sewn_over(id: Int, stroke: Stroke, sewing: Sewing, but_for: Int?) -> Bool {
  but_for != some(id) and stroke.sewing.overlaps(sewing)
}

// The sewings of the strokes that this one has sewn over.
fn sewn_over(strokes: Strokes, sewing: Sewing, but_for: Int?) -> List<Sewing> {
  strokes.entry_list()
    .filter(it => is_sewn_over(it.key, it.value, sewing, but_for))
    .map(it => it.value.sewing)
}

spec fn are_those_not_sewn_over(
  all: Strokes,
  kept: Strokes,
  sewing: Sewing,
  but_for: Int?,
) -> Bool {
  every id: Int {
    if all.get(id) is some(stroke) and is_sewn_over(id, stroke, sewing, but_for) {
      not kept.has(id)
    } else {
      identical(kept.get(id), all.get(id))
    }
  }
}

spec fn sewings_of(strokes: Strokes) -> [Sewing] { strokes.values().map(stroke => stroke.sewing) }

// All that can be taken back, with the strokes as the latest.
pub spec fn Undoable.sewings(self) -> [Sewing] { @history.followed_by(sewings_of(@strokes)) }

// Whether whatever changed the suit's threads has joined the history as one sewing, after any
// strokes that it sewed over.
pub spec fn is_recorded(before: Undoable, after: Undoable, was: Suit, now: Suit) -> Bool {
  opaque

  sewing = Sewing.between(was, now)
  identical(
    after.history.sewings,
    before.history.followed_by(sewn_over(before.strokes, sewing, none) + [sewing]),
  )
}

// Whether the history has gained just the other strokes that a pointer has sewn over.
pub spec fn gains_those_sewn_over(
  before: Undoable,
  after: Undoable,
  pointer: Int,
  was: Suit,
  now: Suit,
) -> Bool {
  opaque

  identical(
    after.history.sewings,
    before.history.followed_by(sewn_over(before.strokes, Sewing.between(was, now), pointer)),
  )
}

// Whether a pointer's stroke goes on holding the threads that it has replaced since it was pressed.
pub spec fn is_extended(
  before: Undoable,
  after: Undoable,
  pointer: Int,
  was: Suit,
  now: Suit,
) -> Bool {
  so_far = before.strokes.get(pointer)?.sewing else Sewing {}
  after.strokes.has(pointer) and every start: Suit {
    if so_far.is_between(start, was) { after.strokes[pointer].sewing.is_between(start, now) }
  }
}

// Whether undoing everything would take one that's now in this thread back to the thread that it
// was delivered in, whichever of the strokes ends first.
spec fn Undoable.leads_back(self, spot: Spot, thread: Thread) -> Bool {
  @history.leads_back_past(sewings_of(@strokes), spot, thread)
}

// The same, for every stitch and button of a suit. They're listed so that Stet can run this on
// fitting.example.
pub spec fn Undoable.can_go_back(self, suit: Suit) -> Bool {
  opaque

  every spot in all_spots() { @leads_back(spot, suit.at(spot).thread) }
}

// So once there's nothing left to take back, every thread is the one that was delivered, unless the
// history has been given more than it can keep.
pub proof fn undoing_all_restores(undoable: Undoable, suit: Suit) {
  require undoable.can_go_back(suit), not undoable.history.has_forgotten
  require undoable.sewings().is_empty()
  claim every spot: Spot {
    if is_real(spot) { suit.at(spot).thread == spot.place.delivered_in }
  }
}

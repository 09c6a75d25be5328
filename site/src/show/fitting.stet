// The show in one suit, with all that Undo can take back of it. They're one value so that nothing
// can change a thread without noting it for Undo.
import ../rules/pattern { Place, Spot }
import ../rules/pose { Pose }
import ../rules/suit { Suit, sewn_just_at }
import ../rules/thread { Thread }
import ../shape/vector { Vector }
import ./cue { Cue }
import ./history { History }
import ./needle { spots_along }
import ./routine { Routine }
import ./show { Show }
import ./undoable { Strokes, Undoable, gains_those_sewn_over, is_extended, is_recorded }

pub type Fitting { pub readonly show: Show, pub readonly undoable: Undoable }
  // Undoing everything always leads back to the threads that the suit was delivered in.
  claim @undoable.can_go_back(@show.man.suit)

pub fn Fitting.new() -> Fitting { Fitting { show: Show(), undoable: Undoable() } }

pub fn Fitting.suit(self) -> read Suit { @show.man.suit }
pub fn Fitting.history(self) -> read History { @undoable.history }
pub fn Fitting.strokes(self) -> read Strokes { @undoable.strokes }

pub fn Fitting.hold(edit self, pose: Pose) { @show.hold(pose) }
pub fn Fitting.perform(edit self, routine: Routine) { @show.perform(routine) }
pub fn Fitting.tick(edit self, pulled: Pose?) { @show.tick(pulled: pulled) }
pub fn Fitting.take_cues(edit self) -> List<Cue> { @show.take_cues() }

// A sewing that's made all at once, at the press of a button.
pub type Job = resew(Place) | mend | alter_and_mend(Spot)

// What a sewing replaced is found by comparing the suit with a copy from just before.
pub fn Fitting.sew(edit self, job: Job, thread: Thread) {
  claim @has_recorded_since(old self)

  was = copy @show.man.suit
  match job {
    :resew(place) => @show.sew(place.spots(), thread)
    :mend => @show.mend(thread)
    :alter_and_mend(marked) => @show.alter_and_mend(marked, thread)
  }

  @undoable.record(was, @show.man.suit)
}

// Carries a pointer's stroke on to a point, or begins one there.
pub fn Fitting.sew_to(edit self, pointer: Int, point: Vector, thread: Thread) {
  claim sewn_just_at(old @suit(), @suit(), old @spots_on_the_way(pointer, point), thread)
  claim is_extended(old @undoable, @undoable, pointer, old @suit(), @suit())
  claim gains_those_sewn_over(old @undoable, @undoable, pointer, old @suit(), @suit())

  was = copy @show.man.suit
  @show.sew(spots_along(@show.figure(), @strokes().get(pointer)?.end else point, point), thread)
  @undoable.extend_stroke(pointer, point, was, @show.man.suit)
}

pub fn Fitting.end_stroke(edit self, pointer: Int) { @undoable.end_stroke(pointer) }
pub fn Fitting.end_strokes(edit self) { @undoable.end_strokes() }

pub fn Fitting.undo(edit self) {
  claim @has_undone_latest_of(old self) and @carries_on_from(old self)

  if @undoable.take_latest() is some(sewing) { @show.undo(sewing) }
}

// The stitches that lie between where a pointer's stroke has got to and a point.
pub spec fn Fitting.spots_on_the_way(self, pointer: Int, point: Vector) -> [Spot] {
  spots_along(@show.figure(), @strokes().get(pointer)?.end else point, point)
}

// Whether all that has changed in the threads since then has been recorded as one sewing.
pub spec fn Fitting.has_recorded_since(self, before: Fitting) -> Bool {
  is_recorded(before.undoable, @undoable, before.suit(), @suit())
}

// Whether every stroke has ended, and just the latest sewing has been taken back, if there was one.
pub spec fn Fitting.has_undone_latest_of(self, before: Fitting) -> Bool {
  sewings = before.undoable.sewings()
  @strokes().is_empty()
    and if sewings.last() is some(latest) {
      latest.is_taken_back(before.suit(), @suit())
        and identical(@history().sewings, sewings[..sewings.size - 1])
    } else {
      identical(@show, before.show)
    }
}

// Whether the book, the time and any routine's progress are as they were.
pub spec fn Fitting.carries_on_from(self, before: Fitting) -> Bool {
  identical(@show.incidents, before.show.incidents)
    and identical(@show.seconds, before.show.seconds)
    and @show.act?.routine == before.show.act?.routine
    and identical(@show.act?.began, before.show.act?.began)
}

// A claim about the page's var needs an example, to show that a Fitting can exist.
pub spec fn example() -> Fitting { Fitting() }

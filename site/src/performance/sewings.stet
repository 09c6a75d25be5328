// The choice of thread, the sewings that are made at the press of a button, and Undo.
part of performance

// The thread that's in the needle.
pub var thread = Thread.elastic

pub live can_undo = @fitting.undoable.has_a_sewing()

pub fn choose(chosen: Thread) {
  claim identical(@fitting.show, old @fitting.show) and identical(@replay, old @replay)

  @thread = chosen
}

pub fn resew(place: Place) {
  claim sewn_just_at(old @fitting.suit(), @fitting.suit(), place.spots(), @thread)
    and @replay is none
  claim @fitting.has_recorded_since(old @fitting)

  close_replay()
  @fitting.sew(:resew(place), @thread)
}

pub fn mend() {
  claim mended_with(old @fitting.suit(), @fitting.suit(), @thread) and @replay is none
  claim @fitting.has_recorded_since(old @fitting)

  close_replay()
  @fitting.sew(:mend, @thread)
}

pub fn alter_and_mend() {
  claim if old @marked is some(spot) {
    altered_and_mended(old @fitting.suit(), @fitting.suit(), spot, @thread)
      and @fitting.has_recorded_since(old @fitting)
      and @replay is none
  } else {
    identical(@fitting.show, old @fitting.show)
      and identical(@fitting.history(), old @fitting.history())
  }

  spot = copy @marked else return
  close_replay()
  @fitting.sew(:alter_and_mend(spot), @thread)
}

pub fn undo() {
  claim @fitting.has_undone_latest_of(old @fitting) and @fitting.carries_on_from(old @fitting)
  claim @replay is none and identical(@film, old @film) and identical(@grips, old @grips)
  claim @thread == old @thread and @tool == old @tool

  close_replay()
  @fitting.undo()
}

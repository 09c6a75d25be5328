// The strokes of the needle that are under way, and how they and other sewings join the history.
import ../rules/pattern { Spot }
import ../rules/sewing { Sewing }
import ../rules/suit { Suit, is_real }
import ../rules/thread { Thread }
import ../shape/vector { Vector }
import ./history { History }

part proofs/strokes

// A stroke of the needle that's under way: where it has got to, and what it has sewn so far.
pub data Stroke { end: Vector, sewing: Sewing = Sewing {} }

// By their pointers' ids, in the order that they were pressed.
pub type Strokes = Map<Int, Stroke>

// Notes a sewing that was made all at once.
pub fn record(edit history: History, edit strokes: Strokes, was: Suit, now: Suit) {
  claim if can_go_back(old history, old strokes, was) { can_go_back(history, strokes, now) }
  claim is_recorded(old history, history, old strokes, was, now)

  sewing = Sewing.between(was, now)
  end_those_under(edit history, edit strokes, sewing, none)
  history.add([sewing])
}

// Notes what a pointer's stroke has sewn on its way to `end`.
pub fn extend(
  edit history: History,
  edit strokes: Strokes,
  pointer: Int,
  end: Vector,
  was: Suit,
  now: Suit,
) {
  claim if can_go_back(old history, old strokes, was) { can_go_back(history, strokes, now) }
  claim is_extended(old strokes, strokes, pointer, was, now)
  claim gains_those_under(old history, history, old strokes, pointer, was, now)

  end_those_under(edit history, edit strokes, Sewing.between(was, now), pointer)
  spec held = strokes
  edit stroke = strokes.get_or_insert(pointer, Stroke { end })
  stroke.end = end
  stroke.sewing.extend(was, now)
  prove every spot: Spot {
    if is_real(spot) and can_go_back(old history, old strokes, was) {
      history.leads_back_past(sewings_of(strokes), spot, now.at(spot).thread)
    }
  } by {
    extending_leads_back(
      history,
      held,
      strokes,
      pointer,
      spot,
      was.at(spot).thread,
      now.at(spot).thread,
    )
  }
}

// A stroke ends as soon as a later sewing changes a thread that it put in, so that the later one is
// undone first. `but_for` is the pointer that made the later one, if any did.
fn end_those_under(edit history: History, edit strokes: Strokes, later: Sewing, but_for: Int?) {
  claim identical(
    history.sewings,
    (old history).followed_by(sewn_over(old strokes, later, but_for)),
  )
  claim are_those_not_under(old strokes, strokes, later, but_for)
  claim every spot: Spot {
    every thread: Thread {
      if (old history).leads_back_past(sewings_of(old strokes), spot, thread) {
        history.leads_back_past(sewings_of(strokes), spot, thread)
      }
    }
  }

  history.add(sewn_over(strokes, later, but_for))
  strokes.retain((id, stroke) => not is_under(id, stroke, later, but_for))
  prove every spot: Spot {
    every thread: Thread {
      if (old history).leads_back_past(sewings_of(old strokes), spot, thread) {
        history.leads_back_past(sewings_of(strokes), spot, thread)
      }
    }
  } by {
    ending_leads_back(old history, history, old strokes, strokes, later, but_for, spot, thread)
  }
}

fn is_under(id: Int, stroke: Stroke, later: Sewing, but_for: Int?) -> Bool {
  but_for != some(id) and stroke.sewing.overlaps(later)
}

fn sewn_over(strokes: Strokes, later: Sewing, but_for: Int?) -> List<Sewing> {
  strokes.entry_list()
    .filter(it => is_under(it.key, it.value, later, but_for))
    .map(it => it.value.sewing)
}

spec fn are_those_not_under(held: Strokes, kept: Strokes, later: Sewing, but_for: Int?) -> Bool {
  every id: Int {
    if held.get(id) is some(stroke) and is_under(id, stroke, later, but_for) {
      not kept.has(id)
    } else {
      identical(kept.get(id), held.get(id))
    }
  }
}

pub spec fn sewings_of(strokes: Strokes) -> [Sewing] {
  strokes.values().map(stroke => stroke.sewing)
}

// Whether whatever changed the suit's threads has joined the history as one sewing, after any
// strokes that it sewed over.
pub spec fn is_recorded(
  earlier: History,
  later: History,
  strokes: Strokes,
  was: Suit,
  now: Suit,
) -> Bool {
  opaque

  sewing = Sewing.between(was, now)
  identical(later.sewings, earlier.followed_by(sewn_over(strokes, sewing, none) + [sewing]))
}

// Whether the history has gained just the other strokes that a pointer has sewn over.
pub spec fn gains_those_under(
  earlier: History,
  later: History,
  strokes: Strokes,
  pointer: Int,
  was: Suit,
  now: Suit,
) -> Bool {
  opaque

  identical(
    later.sewings,
    earlier.followed_by(sewn_over(strokes, Sewing.between(was, now), pointer)),
  )
}

// Whether a pointer's stroke goes on holding the threads that it has replaced since it was pressed.
pub spec fn is_extended(
  earlier: Strokes,
  later: Strokes,
  pointer: Int,
  was: Suit,
  now: Suit,
) -> Bool {
  so_far = earlier.get(pointer)?.sewing else Sewing {}
  later.has(pointer) and every start: Suit {
    if so_far.is_between(start, was) { later[pointer].sewing.is_between(start, now) }
  }
}

// Whether undoing everything would leave every stitch and button in the thread that it was
// delivered in, whichever of the strokes ends first.
pub spec fn can_go_back(history: History, strokes: Strokes, suit: Suit) -> Bool {
  opaque

  every spot: Spot {
    if is_real(spot) {
      history.leads_back_past(sewings_of(strokes), spot, suit.at(spot).thread)
    }
  }
}

// So once there's nothing left to take back, every thread is the one that was delivered, unless the
// history has been given more than it can keep.
pub proof fn undoing_all_restores(history: History, strokes: Strokes, suit: Suit) {
  require can_go_back(history, strokes, suit), not history.has_forgotten
  require history.followed_by(sewings_of(strokes)).is_empty()
  claim every spot: Spot {
    if is_real(spot) { suit.at(spot).thread == spot.place.delivered_in }
  }
}

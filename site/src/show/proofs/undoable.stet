// The steps by which ending or extending a stroke keeps the way back to the delivered suit.
part of undoable

// This is History.leads_back_past for the strokes, told by their ids.
spec fn leads_back_by_id(history: History, strokes: Strokes, spot: Spot, thread: Thread) -> Bool {
  (history.leads_back(spot, thread)
      or any _, stroke in strokes { stroke.sewing.replaced.has(spot) })
    and every _, stroke in strokes {
      if stroke.sewing.replaced.get(spot) is some(replaced) { history.leads_back(spot, replaced) }
    }
}

proof fn by_id(history: History, strokes: Strokes, spot: Spot, thread: Thread) {
  claim history.leads_back_past(sewings_of(strokes), spot, thread)
    == leads_back_by_id(history, strokes, spot, thread)
}

proof fn ended_are_those_sewn_over(strokes: Strokes, sewing: Sewing, but_for: Int?, spot: Spot) {
  spec ended = sewn_over(strokes, sewing, but_for)
  claim every it in ended {
    any _, stroke in strokes { stroke.sewing.replaced.get(spot) == it.replaced.get(spot) }
  }

  claim every id, stroke in strokes {
    if is_sewn_over(id, stroke, sewing, but_for) and stroke.sewing.replaced.has(spot) {
      ended.any(it => it.replaced.has(spot))
    }
  }
}

proof fn ending_leads_back(
  before: History,
  after: History,
  all: Strokes,
  kept: Strokes,
  sewing: Sewing,
  but_for: Int?,
  spot: Spot,
  thread: Thread,
) {
  require every it: Thread {
    if before.leads_back_past(sewn_over(all, sewing, but_for), spot, it) {
      after.leads_back(spot, it)
    }
  }

  require are_those_not_sewn_over(all, kept, sewing, but_for)
  require before.leads_back_past(sewings_of(all), spot, thread)
  claim after.leads_back_past(sewings_of(kept), spot, thread)

  by_id(before, all, spot, thread)
  ended_are_those_sewn_over(all, sewing, but_for, spot)

  prove leads_back_by_id(after, kept, spot, thread)
}

proof fn extending_leads_back(
  history: History,
  unextended: Strokes,
  extended: Strokes,
  pointer: Int,
  spot: Spot,
  was: Thread,
  now: Thread,
) {
  require history.leads_back_past(sewings_of(unextended), spot, was), extended.has(pointer)
  require every id: Int {
    id == pointer or identical(extended.get(id), unextended.get(id))
  }

  require was == now
    or every id, stroke in unextended { id == pointer or not stroke.sewing.replaced.has(spot) }

  spec so_far = unextended.get(pointer)?.sewing.replaced.get(spot)

  require extended[pointer].sewing.replaced.get(spot)
    == (if was == now {
      so_far
    } else if (so_far else was) == now {
      none
    } else {
      some(so_far else was)
    })

  claim history.leads_back_past(sewings_of(extended), spot, now)

  prove leads_back_by_id(history, extended, spot, now)
}

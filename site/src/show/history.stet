// The sewings that Undo can take back.
import ../rules/pattern { Spot }
import ../rules/sewing { Sewing }
import ../rules/thread { Thread }

const sewings_kept = 20

// The latest comes last. It has forgotten one once it has been given more than it can keep.
pub type History { pub readonly sewings: List<Sewing>, pub readonly has_forgotten: ProofOnly<Bool> }
  claim @sewings.size <= 20 and every sewing in @sewings { sewing.counts() }

pub fn History.new() -> History {
  claim result.sewings.is_empty() and not result.has_forgotten
  claim every spot: Spot { result.leads_back(spot, spot.place.delivered_in) }

  History { sewings: [], has_forgotten: proof_only(false) }
}

pub fn History.add(edit self, later: [Sewing]) {
  claim identical(@sewings, (old self).followed_by(later))
  claim @has_forgotten
    == (old @has_forgotten or old @sewings.size + later.count(it => it.counts()) > 20)
  claim every spot: Spot {
    every thread: Thread {
      if (old self).leads_back_past(later, spot, thread) { @leads_back(spot, thread) }
    }
  }

  @sewings += later.filter(sewing => sewing.counts())
  @has_forgotten = proof_only(@has_forgotten or @sewings.size > sewings_kept)
  if @sewings.size > sewings_kept { @sewings.remove_range(0, @sewings.size - sewings_kept) }
}

pub fn History.take_latest(edit self) -> Sewing? {
  claim @has_forgotten == old @has_forgotten
  claim every spot: Spot {
    every thread: Thread {
      if (old self).leads_back(spot, thread) {
        @leads_back(spot, result?.replaced.get(spot) else thread)
      }
    }
  }

  @sewings.pop()
}

// The latest twenty that count, once these have been made too.
pub spec fn History.followed_by(self, later: [Sewing]) -> [Sewing] {
  opaque

  all = @sewings + later.filter(sewing => sewing.counts())
  all[max(all.size - 20, 0)..]
}

// Whether undoing them all would take one that's now in this thread back to the thread that it was
// delivered in. That's the earliest one's doing, since it's undone last. Nothing is asked of a
// history that has forgotten a sewing.
pub spec fn History.leads_back(self, spot: Spot, thread: Thread) -> Bool {
  opaque

  earliest = @sewings.first_where(sewing => sewing.replaced.has(spot))
  @has_forgotten or (earliest?.replaced.get(spot) else thread) == spot.place.delivered_in
}

// The same, once these have joined it too, in whatever order.
pub spec fn History.leads_back_past(self, later: [Sewing], spot: Spot, thread: Thread) -> Bool {
  (later.any(sewing => sewing.replaced.has(spot)) or @leads_back(spot, thread))
    and every sewing in later {
      if sewing.replaced.get(spot) is some(replaced) { @leads_back(spot, replaced) }
    }
}

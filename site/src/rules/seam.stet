// A row of stitches or buttons, and how they share a load.
import ./thread { Thread }

pub type State = holding | broken

// A stitch or a button. Its limit and its load are in grams.
pub data Fastening { thread: Thread, limit: Size, load: Size = 0, state: State = :holding }

pub fn Fastening.is_holding(self) -> Bool { @state == :holding }

// How far it is past its own limit. This is negative while it has strength to spare.
pub fn Fastening.excess(self) -> Int { @load - @limit }

// Its load as a share of its limit, so that 1 is all that it can bear.
pub fn Fastening.strain(self) -> F64 { F64(@load) / F64(@limit) }

pub type Seam { pub readonly fastenings: List<Fastening> }
  // What's broken carries nothing.
  claim every fastening in @fastenings { fastening.is_holding() or fastening.load == 0 }

pub fn Seam.new(thread: Thread, limits: [Size]) -> Seam {
  Seam { fastenings: limits.map(limit => Fastening { thread, limit }) }
}

pub fn Seam.size(self) -> Size { @fastenings.size }
pub fn Seam.broken_count(self) -> Size { @fastenings.count(it => not it.is_holding()) }

// The thread that it's all sewn with, unless it has a mixture.
pub fn Seam.only_thread(self) -> Thread? {
  thread = (try @fastenings.first()).thread
  if @fastenings.all(it => it.thread == thread) { thread } else { none }
}

// How many steps it is from `at` to the nearest fastening that holds, up the seam and down it. The
// cloth holds just past each end.
pub fn Seam.steps_to_holders(self, at: Size) -> (Int, Int) {
  (at - (holder_before(@fastenings, at) else -1), (holder_after(@fastenings, at) else @size()) - at)
}

// Loads the seam afresh, with the cloth's pull at each fastening. The pull at a broken one goes to
// its neighbors.
pub fn Seam.bear(edit self, pulls: [Size]) {
  require pulls.size == @fastenings.size
  claim differ_only_in_load(old @fastenings, @fastenings)
  claim @carries(pulls)

  // So one with no broken neighbor carries just its own pull.
  claim every i, it in @fastenings {
    if it.is_holding() and not is_beside_a_rip(@fastenings, i) { it.load == pulls[i] }
  }

  for i in 0..pulls.size { @fastenings[i].load = pulls[i] }

  for i in 0..pulls.size {
    // Handing a load on never changes the total, or takes any of it past one that holds.
    invariant shares_out(@fastenings, pulls)

    if not @fastenings[i].is_holding() { hand_on(edit @fastenings, i) }
  }
}

// Breaks one fastening, which hands its load to its neighbors.
pub fn Seam.snap(edit self, at: Size) {
  require at < @fastenings.size
  claim @fastenings.size == old @fastenings.size
  claim @fastenings[at].state == :broken
  claim @broken_count() == old @broken_count() + Int(old @fastenings[at].is_holding())
  claim every i, was in old @fastenings { i == at or @fastenings[i].state == was.state }
  claim every i, was in old @fastenings {
    @fastenings[i].thread == was.thread and @fastenings[i].limit == was.limit
  }

  // No load is lost or made up, unless there's nothing left to take it.
  claim if @fastenings.any(it => it.is_holding()) {
    total_load(@fastenings) == total_load(old @fastenings)
  }

  // Only the neighbors get any of it.
  claim every i, was in old @fastenings {
    if are_neighbors(old @fastenings, at, i) {
      @fastenings[i].load >= was.load
    } else {
      i == at or @fastenings[i].load == was.load
    }
  }

  claim every pulls: List<Size> {
    if (old self).carries(pulls) { @carries(pulls) }
  }

  @fastenings[at].state = :broken
  hand_on(edit @fastenings, at)
}

// Replaces one fastening, broken or not. The new one has no load until the seam is next pulled.
pub fn Seam.sew(edit self, at: Size, thread: Thread, limit: Size) {
  require at < @fastenings.size
  claim @fastenings.size == old @fastenings.size
  claim @fastenings[at] == Fastening { thread, limit }
  claim every i, was in old @fastenings { i == at or @fastenings[i] == was }
  claim @broken_count() <= old @broken_count()

  @fastenings[at] = Fastening { thread, limit }
}

// Changes what one fastening is made of. It neither mends it nor breaks it.
pub fn Seam.rethread(edit self, at: Size, thread: Thread, limit: Size) {
  require at < @fastenings.size
  claim @fastenings.size == old @fastenings.size and @broken_count() == old @broken_count()
  claim @fastenings[at] == Fastening { ..old @fastenings[at], thread, limit }
  claim every i, was in old @fastenings { i == at or @fastenings[i] == was }

  @fastenings[at] = Fastening { ..@fastenings[at], thread, limit }
}

// Moves the load at `from` to the nearest fastening that holds on each side. As with the two ends
// of a plank, the nearer one takes more.
fn hand_on(edit fastenings: List<Fastening>, from: Size) {
  require from < fastenings.size and not fastenings[from].is_holding()
  claim differ_only_in_load(old fastenings, fastenings) and fastenings[from].load == 0
  claim if fastenings.any(it => it.is_holding()) {
    total_load(fastenings) == total_load(old fastenings)
  }

  claim every i, was in old fastenings {
    i == from
      or fastenings[i].load == was.load
      or (fastenings[i].load > was.load and are_neighbors(old fastenings, from, i))
  }

  // None of it gets past one that holds.
  claim every i, it in fastenings {
    if it.is_holding() {
      total_load(fastenings[..i]) <= total_load((old fastenings)[..i])
        and total_load(fastenings[i + 1..]) <= total_load((old fastenings)[i + 1..])
    }
  }

  load = fastenings[from].load
  fastenings[from].load = 0
  match (holder_before(fastenings, from), holder_after(fastenings, from)) {
    (some(before), some(after)) => {
      share = load * (after - from) / (after - before)
      fastenings[before].load += share
      fastenings[after].load += load - share
    }
    (some(only), none) | (none, some(only)) => fastenings[only].load += load
    (none, none) => {}
  }
}

fn holder_before(fastenings: [Fastening], at: Size) -> Size? {
  require at <= fastenings.size
  claim if result is some(found) { found < at and fastenings[found].is_holding() }
  claim every i in (result else -1) + 1..at { not fastenings[i].is_holding() }

  for i in reverse 0..at {
    if fastenings[i].is_holding() { return i }
  }

  none
}

fn holder_after(fastenings: [Fastening], at: Size) -> Size? {
  claim if result is some(found) {
    at < found < fastenings.size and fastenings[found].is_holding()
  }

  claim every i in at + 1..(result else fastenings.size) { not fastenings[i].is_holding() }

  for i in at + 1..fastenings.size {
    if fastenings[i].is_holding() { return i }
  }

  none
}

// Whether the loads come from these pulls. Each one that holds takes its own, and nothing is lost
// or made up. Neither side of it carries more than was pulled on that side, so no load has got past
// it, and the pull at a broken one can only have gone to the nearest that hold.
pub spec fn Seam.carries(self, pulls: [Size]) -> Bool { shares_out(@fastenings, pulls) }

spec fn shares_out(fastenings: [Fastening], pulls: [Size]) -> Bool {
  pulls.size == fastenings.size and every i, it in fastenings {
    if it.is_holding() {
      it.load >= pulls[i]
        and total_load(fastenings) == pulls.sum()
        and total_load(fastenings[..i]) <= pulls[..i].sum()
        and total_load(fastenings[i + 1..]) <= pulls[i + 1..].sum()
    }
  }
}

spec fn is_beside_a_rip(fastenings: [Fastening], at: Int) -> Bool {
  fastenings.get(at - 1)?.state == some(State.broken)
    or fastenings.get(at + 1)?.state == some(State.broken)
}

spec fn total_load(fastenings: [Fastening]) -> Int { fastenings.sum(it => it.load) }

// Whether `other` holds, with nothing but broken ones between it and `at`.
spec fn are_neighbors(fastenings: [Fastening], at: Int, other: Int) -> Bool {
  other != at
    and fastenings.get(other)?.state == some(State.holding)
    and every i, it in fastenings {
      if min(at, other) < i < max(at, other) { it.state == :broken }
    }
}

spec fn differ_only_in_load(was: [Fastening], now: [Fastening]) -> Bool {
  now.size == was.size and every i, it in now { it == Fastening { ..was[i], load: it.load } }
}

// The record of what gave way. Snaps that follow each other along one seam count as one run.
import ../rules/pattern { Place }

// After this long without a snap, a run is over.
pub const lull_seconds = 1.0

// A run races if its stitches go closer together than this, on average.
const racing_seconds = 0.1

const runs_kept = 30

pub data Run {
  key id: Int,
  place: Place,
  count: Int = 1,
  began: F64,
  ended: F64,
  is_resewn: Bool = false,
}

pub fn Run.seconds(self) -> F64 { @ended - @began }

pub fn Run.is_racing(self) -> Bool {
  @count >= 3 and @seconds() < racing_seconds * F64(@count - 1)
}

// Such as "5 stitches ticked along in 1.8 s".
pub fn Run.story(self) -> Text {
  verb = if @place.has_buttons() {
    "popped"
  } else if @count < 3 {
    "snapped"
  } else if @is_racing() {
    "raced"
  } else {
    "ticked along"
  }

  time = if @count > 1 { " in {@seconds().to_fixed(1)} s" } else { "" }
  "{@place.counted(@count)} {verb}{time}"
}

// The newest run comes first.
pub type Incidents { pub readonly runs: List<Run> }

pub fn Incidents.new() -> Incidents { Incidents { runs: [] } }

// Records a snap, and returns the run that it's part of.
pub fn Incidents.record(edit self, place: Place, now: F64) -> Run {
  for edit run in @runs {
    if run.place == place and not run.is_resewn and now - run.ended <= lull_seconds {
      run.count += 1
      run.ended = now
      return run
    }
  }

  @runs.insert(0, Run { id: (@runs.first()?.id else 0) + 1, place, began: now, ended: now })
  @runs.truncate(runs_kept)
  @runs[0]
}

// Sewing a seam ends its run, so that no run counts the same stitch twice.
pub fn Incidents.note_sewing(edit self, place: Place) {
  claim @runs.size == old @runs.size
  claim every i, run in @runs {
    identical(run, Run { ..(old @runs)[i], is_resewn: run.is_resewn })
  }

  for edit run in @runs {
    if run.place == place { run.is_resewn = true }
  }
}

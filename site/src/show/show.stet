// Everything on the stage that moves, as one value.
import ../rules/gentleman { Gentleman, tick_seconds }
import ../rules/pattern { Spot, all_spots }
import ../rules/pose { Pose, at_ease }
import ../rules/thread { Thread }
import ../shape/figure { Figure }
import ../shape/gaps { Gaps }
import ./grip { Grip }
import ./incidents { Incidents }
import ./routine { Routine }

// A routine that's under way.
pub data Act { routine: Routine, began: F64 }

pub data Show {
  seconds: F64 = 0.0,
  man: Gentleman = Gentleman {},
  gaps: Gaps = Gaps(),
  incidents: Incidents = Incidents(),

  // The pose that he returns to when nobody is pulling him.
  held: Pose = at_ease,
  act: Act? = none,
}

pub fn Show.hold(edit self, pose: Pose) {
  @act = none
  @held = pose.limited()
}

pub fn Show.perform(edit self, routine: Routine) { @act = Act { routine, began: @seconds } }

// A stitch that's already holding in this thread is left as it is.
pub fn Show.sew(edit self, spots: [Spot], thread: Thread) {
  for spot in spots {
    fastening = @man.suit.at(spot)
    if fastening.is_holding() and fastening.thread == thread { continue }
    @man.suit.sew(spot, thread)
    @incidents.note_sewing(spot.place)
  }
}

// Sews up whatever is broken, and leaves the rest in the thread that it has.
pub fn Show.mend(edit self, thread: Thread) {
  @sew(all_spots().filter(spot => not @man.suit.at(spot).is_holding()), thread)
}

// The pose that he's trying to take.
pub fn Show.aim(self, grips: [Grip]) -> Pose {
  var pose = @held
  for grip in grips { pose = grip.pull(pose) }
  pose
}

// Moves everything on by one tick. `pulled` is where he's being pulled to, if he is.
pub fn Show.tick(edit self, pulled: Pose? = none) {
  @seconds += tick_seconds
  @follow_routine()
  if @man.tick(pulled else @held) is some(spot) { _ = @incidents.record(spot.place, @seconds) }
  @gaps.follow(@man.suit, @man.pose, tick_seconds)
}

fn Show.follow_routine(edit self) {
  act = @act else return
  match act.routine.pose_at(@seconds - act.began) {
    some(pose) => @held = pose
    none => @hold(at_ease)
  }
}

// He breathes, so far as the waistcoat allows.
pub fn Show.figure(self) -> Figure { Figure(@man.pose, swell: 0.012 * (@seconds * 1.8).sin()) }

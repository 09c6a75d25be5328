// Everything on the stage that moves, as one value.
import ../rules/gentleman { Breakage, Gentleman, gives_only_at_the_worst, tick_seconds, wears_on }
import ../rules/pattern { Place, Spot, all_spots }
import ../rules/pose { Pose, at_ease }
import ../rules/sewing { Sewing }
import ../rules/suit {
  Suit, altered_and_mended, mended_with, nothing_healed, same_threads_and_limits, sewn_just_at,
}
import ../rules/thread { Thread }
import ../shape/figure { Figure }
import ../shape/gaps { Gaps }
import ../shape/vector { xy }
import ./attempt { Attempt }
import ./buttons { Button, gong_center }
import ./cue { Cue }
import ./dares { Dare }
import ./fuss { Fuss }
import ./grip { Grip }
import ./incidents { Incidents, Run }
import ./mood { Mood }
import ./routine { Routine }
import ./scene { Scene, Snap, breathing }
import ./words { spread_out }

// A routine that's under way. It's spotless if nothing has been broken at any point in it, and
// thrifty if the suit has never had more than a few alterations in it.
pub data Act { routine: Routine, began: F64, is_spotless: Bool, is_thrifty: Bool }

const thrifty_alterations = 4

fn Act.note_sewing(edit self, suit: Suit) {
  claim identical(self, Act {
    ..old self,
    is_thrifty: old @is_thrifty and suit.altered_count() <= 4,
  })

  if suit.altered_count() > thrifty_alterations { @is_thrifty = false }
}

pub type Show {
  pub readonly seconds: F64 = 0.0,
  pub readonly man: Gentleman = Gentleman(),
  pub readonly gaps: Gaps = Gaps(),
  pub readonly incidents: Incidents = Incidents(),
  pub readonly lost_buttons: List<Button> = [],
  pub readonly gong_rung_at: F64? = none,
  pub readonly fuss: Fuss = Fuss {},
  pub readonly mood: Mood = Mood(),

  // What snapped in the latest tick.
  pub readonly snap: Snap? = none,

  // The pose that he returns to when nobody is pulling him.
  pub readonly held: Pose = at_ease,
  pub readonly act: Act? = none,

  // The last routine that he finished spotlessly.
  pub readonly triumph: Act? = none,

  // How the player is getting on with ripping the back while the trousers hold.
  pub readonly attempt: Attempt = :idle,

  // The sounds that are waiting to be played.
  pub readonly cues: List<Cue> = [],
}
  // Only time, sewing of any kind and Undo touch the man or his suit, and those methods say how.
  claim every pub method except [tick, sew, mend, alter_and_mend, undo] {
    identical(@man, old @man)
  }

  // A dare is won only by what happens as time passes, and so never by sewing or mending.
  claim every pub method except [tick] {
    every dare: Dare {
      if dare.is_met(self) { dare.is_met(old self) }
    }
  }

  // The trousers are whole at every moment of an unspoiled attempt, and sewing can't save a
  // spoiled one.
  claim if @attempt == :clean {
    are_trousers_whole(@man.suit) and torn_in_back(@man.suit) < 12
  }
  claim every pub method except [tick] { @attempt == old @attempt }

  // An act is spotless and thrifty only while the suit is, and neither comes back once it's lost.
  claim if @act is some(act) and act.is_spotless { @man.suit.broken_count() == 0 }
  claim if @act is some(act) and act.is_thrifty { @man.suit.altered_count() <= 4 }
  claim every pub method except [perform] { is_no_better(old @act, @act) }

pub fn Show.new() -> Show {
  claim every dare: Dare { not dare.is_met(result) }
  claim result.man.suit.broken_count() == 0

  Show {}
}

pub fn Show.hold(edit self, pose: Pose) {
  @act = none
  @held = pose.limited()
}

pub fn Show.perform(edit self, routine: Routine) {
  @act = Act {
    routine,
    began: @seconds,
    is_spotless: @man.suit.broken_count() == 0,
    is_thrifty: @man.suit.altered_count() <= thrifty_alterations,
  }

  @mood.say(routine.opening)
}

// A stitch that's already holding in this thread is left as it is.
pub fn Show.sew(edit self, spots: [Spot], thread: Thread) {
  claim sewn_just_at(old @man.suit, @man.suit, spots, thread)

  for done, spot in spots {
    // Just those so far are sewn, nothing has broken, and the book says no more than it did.
    invariant sewn_just_at(old @man.suit, @man.suit, spots[..done], thread)
    invariant every place: Place {
      @man.suit.seam(place).broken_count() <= (old @man.suit).seam(place).broken_count()
    }

    invariant @incidents.runs.size == (old @incidents).runs.size
    invariant every i, run in @incidents.runs {
      identical(run, Run { ..(old @incidents).runs[i], is_resewn: run.is_resewn })
    }

    fastening = @man.suit.at(spot)
    if fastening.is_holding() and fastening.thread == thread { continue }
    @man.sew(spot, thread)
    if edit @act is some(act) { act.note_sewing(@man.suit) }
    @incidents.note_sewing(spot.place)
    @lost_buttons.retain(button => button.spot != spot)
    if not @cues.has(:stitch) { @cues.push(:stitch) }
  }
}

// Sews up whatever is broken, and leaves the rest in the thread that it has.
pub fn Show.mend(edit self, thread: Thread) {
  claim mended_with(old @man.suit, @man.suit, thread)

  @sew(all_spots().filter(spot => not @man.suit.at(spot).is_holding()), thread)
}

// Sews one in a thread, broken or not, and every other that's broken in the thread that it had.
pub fn Show.alter_and_mend(edit self, marked: Spot, thread: Thread) {
  claim altered_and_mended(old @man.suit, @man.suit, marked, thread)

  @sew([marked], thread)
  for own in Thread.all {
    @sew(all_spots().filter(spot => @man.suit.at(spot).thread == own), own)
  }
}

// Unlike sewing, this doesn't end a run in the book. It mends nothing, so none can be counted
// twice.
pub fn Show.undo(edit self, sewing: Sewing) {
  claim sewing.is_taken_back(old @man.suit, @man.suit)
  claim identical(@incidents, old @incidents)

  // A routine carries on from where it was, and only a fifth alteration counts against it.
  claim identical(@seconds, old @seconds) and identical(@held, old @held)
  claim if old @act is some(act) {
    identical(@act, some(Act {
      ..act,
      is_thrifty: act.is_thrifty and @man.suit.altered_count() <= 4,
    }))
  }

  @man.undo(sewing)
  if edit @act is some(act) { act.note_sewing(@man.suit) }
  for edit button in @lost_buttons { button.thread = @man.suit.at(button.spot).thread }
  if not @cues.has(:stitch) { @cues.push(:stitch) }
}

pub fn Show.take_cues(edit self) -> List<Cue> { replace(edit @cues, []) }

// The pose that he's trying to take.
pub fn Show.aim(self, grips: [Grip]) -> Pose {
  var pose = @held
  for grip in grips { pose = grip.pull(pose) }
  pose
}

// Moves everything on by one tick. `pulled` is where he's being pulled to, if he is.
pub fn Show.tick(edit self, pulled: Pose? = none) {
  claim gives_only_at_the_worst(old @man, @man)
  claim nothing_healed(old @man.suit, @man.suit)
    and same_threads_and_limits(old @man.suit, @man.suit)
  claim wears_on(old @man, @man)

  // An attempt begins at the first snap in a whole back, and any tear in the trousers spoils it.
  claim if @attempt != :won {
    has_begun = torn_in_back(old @man.suit) == 0 and torn_in_back(@man.suit) > 0
    (@attempt == :clean)
      == ((has_begun or old @attempt == :clean) and are_trousers_whole(@man.suit))
  }

  // An unspoiled one is won when all of the back is broken, and then stays won.
  claim Dare.stuffed.is_met(self)
    == (Dare.stuffed.is_met(old self) or (old @attempt == :clean and torn_in_back(@man.suit) == 12))

  // "A Stitch in Time" is won only as a cab that's still spotless and thrifty comes to its end.
  claim if Dare.in_time.is_met(self) and not Dare.in_time.is_met(old self) {
    old @act is some(Act { routine: :cab, is_spotless: true, is_thrifty: true, .. })
      and @act is none
  }

  @seconds += tick_seconds
  @snap = none
  @follow_routine()
  strain_before = @man.suit.greatest_strain()
  if @man.tick(pulled else @held) is some(broke) {
    @attempt = @attempt.after_snap(broke.spot.place, @man.suit)
    if edit @act is some(act) { act.is_spotless = false }
    @react_to_snap(broke)
  }

  @creak_if_tighter_than(strain_before)
  @gaps.follow(@man.suit, @man.pose, tick_seconds)
  @mood.follow(@man, tick_seconds)
  @fly_buttons()
  @fuss.settle(tick_seconds)
  if not @fuss.words.is_empty() { @fuss.words = spread_out(@fuss.words, @figure()) }
}

fn Show.react_to_snap(edit self, broke: Breakage) {
  (figure, spot, thread) = (@figure(), broke.spot, broke.thread)
  run = @incidents.record(spot.place, @seconds)
  @fuss.add_snap(figure, spot, thread, run)
  @mood.startle(spot.place, run.id)
  if spot.place.has_buttons() { @lost_buttons.push(Button(figure, spot, thread)) }
  snap = Snap { broke, run }
  @cues.push(snap.cue())
  @snap = snap
}

// The suit creaks at each notch of the last stretch before something goes.
fn Show.creak_if_tighter_than(edit self, before: F64) {
  strain = @man.suit.greatest_strain()
  if 0.6 < strain < 1.0 and (strain * 25.0).floor() > (before * 25.0).floor() {
    @cues.push(:creak(strain))
  }
}

fn Show.fly_buttons(edit self) {
  for edit button in @lost_buttons {
    match button.fly(tick_seconds) {
      some(:gong) => {
        @gong_rung_at = @seconds
        @fuss.exclaim("BONNNG!", gong_center + xy(0.0, -80.0), 42.0, 0.1)
        @cues.push(:gong)
      }
      some(:floor) => @cues.push(:clink)
      none => {}
    }
  }
}

fn Show.follow_routine(edit self) {
  act = @act else return
  match act.routine.pose_at(@seconds - act.began) {
    some(pose) => @held = pose
    none => @finish(act)
  }
}

fn Show.finish(edit self, act: Act) {
  @hold(at_ease)
  if act.is_spotless {
    @triumph = act
    @mood.say(act.routine.boast)
  }
}

pub fn Show.figure(self) -> Figure { breathing(@man.pose, @mood, @seconds) }

pub fn Show.scene(self) -> Scene {
  claim identical(result.suit, @man.suit) and identical(result.pose, @man.pose)

  Scene {
    seconds: @seconds,
    suit: @man.suit,
    pose: @man.pose,
    gaps: @gaps,
    lost_buttons: @lost_buttons,
    gong_rung_at: @gong_rung_at,
    fuss: @fuss,
    mood: @mood,
    routine: @act?.routine,
    snap: @snap,
  }
}

// Whether the act is over, or else is the same one, with nothing regained.
spec fn is_no_better(was: Act?, now: Act?) -> Bool {
  after = now else return true
  before = was else return false
  after.routine == before.routine
    and (before.is_spotless or not after.is_spotless)
    and (before.is_thrifty or not after.is_thrifty)
}

spec fn torn_in_back(suit: Suit) -> Int { suit.seam(:back).broken_count() }

spec fn are_trousers_whole(suit: Suit) -> Bool {
  suit.seam(:seat).broken_count() == 0 and suit.seam(:leg).broken_count() == 0
}

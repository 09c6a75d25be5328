// Taking hold of the gentleman, and how a pull turns into a pose.
import ../rules/pose { Pose }
import ../shape/figure { Figure }
import ../shape/vector { Vector, heading, xy }

part proofs/grip

// How far his hips sink in a full squat, and how far his hand rises in a full stretch.
const squat_depth = 120.0
const reach_height = 280.0

// How far a pull goes, right and down added together, for a full bow, and how far the other way for
// a full lean. They're about as far as his head goes, so that it keeps near the pointer.
const bow_travel = 420.0
const lean_travel = 120.0

pub table Handle | hint: Str {
  head           | "Pull to bow"
  hips           | "Push down to squat"
  hand           | "Lift to stretch"
}

pub fn Handle.position(self, figure: Figure) -> Vector {
  match self {
    :head => figure.head() + heading(figure.head_angle()) * 88.0
    :hips => figure.trunk.at(xy(-48.0, 16.0))
    :hand => figure.hand()
  }
}

// He can be taken hold of anywhere. His arms stretch, his upper half bows and the rest squats.
pub fn handle_at(figure: Figure, point: Vector) -> Handle? {
  zones: List<(Handle, Vector, F64)> = [
    (:hand, figure.hand(), 42.0),
    (:hand, figure.arm.at(xy(0.0, 105.0)), 36.0),
    (:head, figure.head(), 72.0),
    (:head, Handle.head.position(figure), 66.0),
    (:head, figure.trunk.at(xy(8.0, 175.0)), 115.0),
    (:hips, figure.trunk.at(xy(4.0, 40.0)), 138.0),
    (:hips, figure.leg.at(xy(16.0, 70.0)), 80.0),
    (:hand, figure.far_arm.tip(), 60.0),
  ]

  zones.first_where(((_, center, radius)) => center.distance_to(point) <= radius)?.0
}

// A pointer that took hold at `start`, when he was in the pose `from`, and is now at `end`.
// It's adrift if the stage has changed size under it since it last moved.
pub data Grip { handle: Handle, from: Pose, start: Vector, end: Vector, is_adrift: Bool = false }

// A pointer that's adrift turns up somewhere else without having pulled, so its start goes with it.
pub fn Grip.move_to(edit self, point: Vector) {
  if @is_adrift { @start += point - @end }
  @end = point
  @is_adrift = false
}

// Each handle moves one part of the pose, so that several fingers can pull at once.
pub fn Grip.pull(self, pose: Pose) -> Pose {
  fall = @end.y - @start.y
  pulled = match @handle {
    :head => Pose { ..pose, bow: @bow() }
    :hips => Pose { ..pose, squat: @from.squat + fall / squat_depth }
    :hand => Pose { ..pose, reach: @from.reach - fall / reach_height }
  }

  pulled.limited()
}

// It's counted from the bow that he was in, so that merely taking hold doesn't move him.
fn Grip.bow(self) -> F64 {
  begun = travel_to(@from)
  @from.bow + (bow_after(begun + @travel()) - bow_after(begun))
}

// Lifting his head takes out the bow that he had, and then does no more.
fn Grip.travel(self) -> F64 {
  @end.x - @start.x + max(@end.y - @start.y, -@from.forward() * bow_travel)
}

fn travel_to(pose: Pose) -> F64 { pose.forward() * bow_travel - pose.backward() * lean_travel }

fn bow_after(travel: F64) -> F64 {
  if travel < 0.0 { travel / lean_travel } else { travel / bow_travel }
}

// Whatever pose he was in, and whichever handle is held, his bow follows the pointer without a
// jump. It changes by at most a hundredth for each unit that the pointer goes across or down the
// stage.
pub proof fn bow_never_jumps(grip: Grip, next: Vector, pose: Pose) {
  require grip.from.bow.abs() <= 1.0, pose.bow.abs() <= 1.0
  require is_near_the_stage(grip.start), is_near_the_stage(grip.end), is_near_the_stage(next)

  spec moved = (next.x - grip.end.x).abs() + (next.y - grip.end.y).abs()
  claim (Grip { ..grip, end: next }.pull(pose).bow - grip.pull(pose).bow).abs()
    <= moved / 100.0 + 1e-6

  later = Grip { ..grip, end: next }
  travel_is_gentle(grip, later, moved)
  bow_is_gentle(grip.from.bow, travel_to(grip.from), grip.travel(), later.travel(), moved)
  clamp_is_gentle(grip.bow(), later.bow(), moved)
  prove grip.pull(pose).bow
    == (if grip.handle == :head { grip.bow() } else { pose.bow }).clamp(-1.0, 1.0)
  prove later.pull(pose).bow
    == (if grip.handle == :head { later.bow() } else { pose.bow }).clamp(-1.0, 1.0)
  prove if grip.handle != :head {
    (later.pull(pose).bow - grip.pull(pose).bow).abs() <= moved / 100.0 + 1e-6
  }
}

// Rounding needs some bound, and this one is over a thousand stages wide.
spec fn is_near_the_stage(point: Vector) -> Bool { point.x.abs() <= 1e6 and point.y.abs() <= 1e6 }

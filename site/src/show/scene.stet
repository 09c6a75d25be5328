// All that can be seen and heard of the show at one instant. Nothing in a scene moves on, so one
// that's kept can be shown again.
import ../rules/gentleman { Breakage }
import ../rules/pose { Pose }
import ../rules/suit { Suit }
import ../shape/figure { Figure }
import ../shape/gaps { Gaps }
import ./buttons { Button }
import ./cue { Cue }
import ./fuss { Fuss }
import ./incidents { Run }
import ./mood { Mood }
import ./routine { Routine }

// What broke, and the run that it's part of, as that stood just afterwards.
pub data Snap { broke: Breakage, run: Run }

pub fn Snap.cue(self) -> Cue {
  if @broke.spot.place.has_buttons() { :pop } else { :snap(@broke.thread, @run.count) }
}

pub data Scene {
  seconds: F64,
  suit: Suit,
  pose: Pose,
  gaps: Gaps,
  lost_buttons: List<Button>,
  gong_rung_at: F64?,
  fuss: Fuss,
  mood: Mood,
  routine: Routine?,

  // What snapped in the tick that led to this scene.
  snap: Snap?,
}

pub fn Scene.figure(self) -> Figure { breathing(@pose, @mood, @seconds) }

// He breathes, so far as the waistcoat allows.
pub fn breathing(pose: Pose, mood: Mood, seconds: F64) -> Figure {
  Figure(pose, swell: mood.paunch.offset + 0.012 * (seconds * 1.8).sin())
}

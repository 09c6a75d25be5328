// The state of the show, and the ways in which the player can change it. This file poses him
// and starts a new suit, and each of its parts has one other job.
import ./rules/gentleman { tick_seconds }
import ./rules/pattern { Place }
import ./rules/pose { Pose, at_ease }
import ./rules/suit {
  Suit, altered_and_mended, mended_with, nothing_healed, same_threads_and_limits, sewn_just_at,
}
import ./rules/thread { Thread }
import ./shape/vector { Vector }
import ./show/cue { Cue }
import ./show/film { Film }
import ./show/fitting { Fitting }
import ./show/grip { Grip, Handle, handle_at }
import ./show/replay { Direction, Replay }
import ./show/routine { Routine }
import ./show/scene { Scene }

part performance/clock, performance/pointers, performance/pulls
part performance/replays, performance/sewings

var fitting = first_fitting()

// This has a name so that a claim in app.stet can tell it from replacing the suit later on.
fn first_fitting() -> Fitting { Fitting() }

// The real show, whether or not a replay is open. Claims name `@fitting.show` instead, since the
// prover knows less about a live value than about a var.
pub live now = @fitting.show

pub live routine = @now.act?.routine

pub fn hold(pose: Pose) {
  claim @fitting.suit() == old @fitting.suit() and @replay is none

  close_replay()
  @fitting.hold(pose)
}

// Asking for the routine that he's in the middle of stops it.
pub fn toggle_routine(chosen: Routine) {
  claim @fitting.suit() == old @fitting.suit() and @replay is none

  close_replay()
  let_go_of_everything()
  if @routine == chosen { @fitting.hold(at_ease) } else { @fitting.perform(chosen) }
}

pub fn start_over() {
  claim @fitting.suit() == Suit() and @replay is none
  claim not @fitting.history().has_forgotten
  claim @fitting.history().sewings.is_empty() and @fitting.strokes().is_empty()
  claim every scene: Scene { not @film.has(scene) }

  close_replay()
  let_go_of_everything()
  @fitting = Fitting()
  @film = Film()
}

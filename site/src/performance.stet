// The state of the show, and the ways in which the player can change it.
import ./rules/gentleman { tick_seconds }
import ./rules/pattern { Place }
import ./rules/pose { Pose, at_ease }
import ./rules/suit {
  Suit, altered_and_mended, mended_with, nothing_healed, same_threads_and_limits, sewn_just_at,
}
import ./rules/thread { Thread }
import ./shape/vector { Vector }
import ./show/cue { Cue }
import ./show/film { Film }
import ./show/fitting { Fitting }
import ./show/grip { Grip, Handle, handle_at }
import ./show/replay { Direction, Replay }
import ./show/routine { Routine }
import ./show/scene { Scene }

var fitting = first_fitting()

// This has a name so that a claim in app.stet can tell it from replacing the suit later on.
fn first_fitting() -> Fitting { Fitting() }

// The real show, whether or not a replay is open.
pub live now = @fitting.show

// What has happened in this suit, for replays.
var film = Film()

// While there's a replay, it's what the stage and the gauges show, and the real show stands still.
pub var replay: Replay? = none

pub live shown = if @replay is some(replay) { replay.scene() } else { @now.scene() }

// The stitch or button that the replay has marked.
pub live marked = @replay?.marked()?.broke.spot

pub type Tool = hand | needle

// What a pointer on the stage does.
pub var tool = Tool.hand

// The thread that's in the needle.
pub var thread = Thread.elastic

// The pointers that have hold of him, by their ids.
pub var grips = Map<Int, Grip>()

pub live can_undo = @fitting.undoable.has_a_sewing()

// The handles that the player hasn't found yet.
pub var untried: List<Handle> = Handle.all

// Time that has passed, but isn't yet enough for a tick.
var spare_seconds = 0.0

pub live aim = @now.aim(@grips.values())
pub live routine = @now.act?.routine

pub fn hold(pose: Pose) {
  claim @fitting.suit() == old @fitting.suit() and @replay is none

  close_replay()
  @fitting.hold(pose)
}

// Asking for the routine that he's in the middle of stops it.
pub fn toggle_routine(chosen: Routine) {
  claim @fitting.suit() == old @fitting.suit() and @replay is none

  close_replay()
  let_go_of_everything()
  prove identical(@fitting.show, old @fitting.show) and @replay is none
  if @routine == chosen { @fitting.hold(at_ease) } else { @fitting.perform(chosen) }
}

pub fn pick_up(chosen: Tool) {
  claim identical(@fitting.show, old @fitting.show) and identical(@replay, old @replay)

  let_go_of_everything()
  @tool = chosen
}

pub fn press(pointer: Int, point: Vector) {
  spec passed = old @fitting.spots_on_the_way(pointer, point)
  claim if old @tool == :hand {
    @fitting.suit() == old @fitting.suit() and identical(@fitting.strokes(), old @fitting.strokes())
  }

  claim if old @tool == :needle and old @replay is none {
    sewn_just_at(old @fitting.suit(), @fitting.suit(), passed, old @thread)
  }

  // A press only closes a replay, since it wasn't aimed at the real suit.
  claim @replay is none
  claim if old @replay is not none {
    identical(@fitting.show, old @fitting.show)
      and identical(@grips, old @grips)
      and identical(@fitting.strokes(), old @fitting.strokes())
  }

  if @replay is not none { return close_replay() }
  match @tool {
    :hand => grab(pointer, point)
    :needle => @fitting.sew_to(pointer, point, @thread)
  }
}

pub fn drag(pointer: Int, point: Vector) {
  spec passed = old @fitting.spots_on_the_way(pointer, point)
  claim if old @fitting.strokes().has(pointer) {
    sewn_just_at(old @fitting.suit(), @fitting.suit(), passed, old @thread)
  } else {
    identical(@fitting.show, old @fitting.show)
      and identical(@fitting.strokes(), old @fitting.strokes())
  }

  if @fitting.strokes().has(pointer) { @fitting.sew_to(pointer, point, @thread) }
  if edit @grips.get(pointer) is some(grip) {
    grip.move_to(point)
    if grip.start.distance_to(point) > 30.0 { @untried.retain(handle => handle != grip.handle) }
  }
}

pub fn note_resize() {
  claim identical(@fitting.show, old @fitting.show)

  for _, edit grip in @grips { grip.is_adrift = true }
}

pub fn let_go(pointer: Int) {
  claim identical(@fitting.show, old @fitting.show)
  claim not @grips.has(pointer) and not @fitting.strokes().has(pointer)
  claim if old @fitting.strokes().get(pointer) is some(stroke) {
    identical(@fitting.undoable.history.sewings, (old @fitting.undoable.history).followed_by([
      stroke.sewing,
    ]))
  } else {
    identical(@fitting.undoable.history, old @fitting.undoable.history)
  }

  @grips.swap_remove(pointer)
  @fitting.end_stroke(pointer)
}

pub fn let_go_of_everything() {
  claim identical(@fitting.show, old @fitting.show)
  claim @grips.is_empty() and @fitting.strokes().is_empty()
  claim identical(@fitting.undoable.history.sewings, (old @fitting).undoable.sewings())

  @grips = Map()
  @fitting.end_strokes()
}

fn grab(pointer: Int, point: Vector) {
  claim identical(@replay, old @replay)
  claim @fitting.suit() == old @fitting.suit()
    and identical(@fitting.strokes(), old @fitting.strokes())

  handle = handle_at(@fitting.show.figure(), point) else return
  if @grips.any((_, grip) => grip.handle == handle) { return }
  if @routine is not none { @fitting.hold(at_ease) }
  @grips[pointer] = Grip { handle, from: @fitting.show.man.pose, start: point, end: point }
}

pub fn choose(chosen: Thread) {
  claim identical(@fitting.show, old @fitting.show) and identical(@replay, old @replay)

  @thread = chosen
}

pub fn resew(place: Place) {
  claim sewn_just_at(old @fitting.suit(), @fitting.suit(), place.spots(), @thread)
    and @replay is none
  claim @fitting.has_recorded_since(old @fitting)

  close_replay()
  @fitting.sew(:resew(place), @thread)
}

pub fn mend() {
  claim mended_with(old @fitting.suit(), @fitting.suit(), @thread) and @replay is none
  claim @fitting.has_recorded_since(old @fitting)

  close_replay()
  @fitting.sew(:mend, @thread)
}

pub fn alter_and_mend() {
  claim if old @marked is some(spot) {
    altered_and_mended(old @fitting.suit(), @fitting.suit(), spot, @thread)
      and @fitting.has_recorded_since(old @fitting)
      and @replay is none
  } else {
    identical(@fitting.show, old @fitting.show)
      and identical(@fitting.undoable.history, old @fitting.undoable.history)
  }

  spot = copy @marked else return
  close_replay()
  @fitting.sew(:alter_and_mend(spot), @thread)
}

pub fn undo() {
  claim @fitting.has_undone_latest_of(old @fitting) and @fitting.carries_on_from(old @fitting)
  claim @replay is none and identical(@film, old @film) and identical(@grips, old @grips)
  claim @thread == old @thread and @tool == old @tool

  close_replay()
  @fitting.undo()
}

pub fn start_over() {
  claim @fitting.suit() == Suit() and @replay is none
  claim not @fitting.undoable.history.has_forgotten
  claim @fitting.undoable.history.sewings.is_empty() and @fitting.strokes().is_empty()
  claim every scene: Scene { not @film.has(scene) }

  close_replay()
  let_go_of_everything()
  @fitting = Fitting()
  @film = Film()
}

// Replays the run in the book that has this id.
pub fn open_replay(id: Int) {
  claim identical(@fitting.show, old @fitting.show)
    and @grips.is_empty()
    and @fitting.strokes().is_empty()
  claim if @replay is some(replay) and not identical(@replay, old @replay) {
    replay.run.id == id and every scene in replay.scenes { @film.has(scene) }
  }

  let_go_of_everything()
  prove identical(@replay, old @replay)
  run = @fitting.show.incidents.runs.first_where(run => run.id == id) else return
  @replay = Replay.of(@film, run)
}

pub fn close_replay() {
  claim identical(@fitting.show, old @fitting.show) and @replay is none

  @replay = none
}

pub fn play_or_pause() {
  claim identical(@fitting.show, old @fitting.show)

  if edit @replay is some(replay) { replay.play_or_pause() }
}

// Pauses the replay at its nearest snap, and returns any sound that's due.
pub fn step(direction: Direction) -> Cue? {
  claim identical(@fitting.show, old @fitting.show)

  if edit @replay is some(replay) { replay.step(direction) } else { none }
}

// Lets time pass, and returns the sounds that are due.
pub fn advance(seconds: F64) -> List<Cue> {
  claim nothing_healed(old @fitting.suit(), @fitting.suit())
  claim same_threads_and_limits(old @fitting.suit(), @fitting.suit())

  // Time stands still during a stroke of the needle. Otherwise its first stitch would take the pull
  // of the whole rip, and snap before the next was sewn.
  claim if not old @fitting.strokes().is_empty() { @fitting.suit() == old @fitting.suit() }

  // It stands still during a replay too, down to the part of a tick that was left over.
  claim if old @replay is not none {
    identical(@fitting.show, old @fitting.show) and identical(@spare_seconds, old @spare_seconds)
  }

  if edit @replay is some(replay) { return replay.advance(seconds) }
  if @fitting.strokes().is_empty() {
    pulled = if @grips.is_empty() { none } else { some(@aim) }
    @spare_seconds += seconds
    catch_up(edit @fitting, edit @film, edit @spare_seconds, pulled)
  }

  @fitting.take_cues()
}

// Runs as many ticks as there's time for, and leaves the rest of the time for the next frame.
fn catch_up(edit fitting: Fitting, edit film: Film, edit seconds: F64, pulled: Pose?) {
  claim nothing_healed(old fitting.suit(), fitting.suit())
  claim same_threads_and_limits(old fitting.suit(), fitting.suit())

  while seconds >= tick_seconds {
    seconds -= tick_seconds
    fitting.tick(pulled)
    film.shoot(fitting.show)
  }
}

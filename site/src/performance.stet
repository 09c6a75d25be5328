// The state of the show, and the ways in which the player can change it.
import ./rules/gentleman { tick_seconds }
import ./rules/pattern { Place }
import ./rules/pose { Pose, at_ease }
import ./rules/sewing { Sewing }
import ./rules/suit {
  Suit, altered_and_mended, mended_with, nothing_healed, same_threads_and_limits, sewn_just_at,
}
import ./rules/thread { Thread }
import ./shape/vector { Vector }
import ./show/cue { Cue }
import ./show/film { Film }
import ./show/grip { Grip, Handle, handle_at }
import ./show/history { History }
import ./show/needle { spots_along }
import ./show/replay { Direction, Replay }
import ./show/routine { Routine }
import ./show/scene { Scene }
import ./show/show { Show }
import ./show/strokes {
  Stroke, can_go_back, gains_those_under, is_extended, is_recorded, sewings_of,
}

pub var now = opening_show()

// This has a name so that a claim in app.stet can tell it from replacing the suit later on.
fn opening_show() -> Show { Show() }

// What has happened in this suit, for replays.
var film = Film()

// What has been sewn in this suit, for Undo. A stroke of the needle joins it when it ends.
var history = History()

// While there's a replay, it's what the stage and the gauges show, and the real show stands still.
pub var replay: Replay? = none

pub live shown = if @replay is some(replay) { replay.scene() } else { @now.scene() }

// The stitch or button that the replay has marked.
pub live marked = @replay?.marked()?.broke.spot

pub type Tool = hand | needle

// What a pointer on the stage does.
pub var tool = Tool.hand

// The thread that's in the needle.
pub var thread = Thread.elastic

// The pointers that have hold of him, by their ids.
pub var grips = Map<Int, Grip>()

// The pointers that are sewing, by their ids, in the order that they were pressed.
var needles = Map<Int, Stroke>()

pub live can_undo = has_a_sewing(@history, @needles)

// The handles that the player hasn't found yet.
pub var untried: List<Handle> = Handle.all

// Time that has passed, but isn't yet enough for a tick.
var spare_seconds = 0.0

pub live aim = @now.aim(@grips.values())
pub live routine = @now.act?.routine

pub fn hold(pose: Pose) {
  claim @now.man.suit == old @now.man.suit and @replay is none

  close_replay()
  @now.hold(pose)
}

// Asking for the routine that he's in the middle of stops it.
pub fn toggle_routine(chosen: Routine) {
  claim @now.man.suit == old @now.man.suit and @replay is none

  close_replay()
  let_go_of_everything()
  prove identical(@now, old @now) and @replay is none
  if @routine == chosen { @now.hold(at_ease) } else { @now.perform(chosen) }
}

pub fn pick_up(chosen: Tool) {
  claim identical(@now, old @now) and identical(@replay, old @replay)

  let_go_of_everything()
  @tool = chosen
}

pub fn press(pointer: Int, point: Vector) {
  spec passed = spots_along(old @now.figure(), old @needles.get(pointer)?.end else point, point)
  claim if old @tool == :hand {
    @now.man.suit == old @now.man.suit and identical(@needles, old @needles)
  }

  claim if old @tool == :needle and old @replay is none {
    sewn_just_at(old @now.man.suit, @now.man.suit, passed, old @thread)
  }

  // A press only closes a replay, since it wasn't aimed at the real suit.
  claim @replay is none
  claim if old @replay is not none {
    identical(@now, old @now)
      and identical(@grips, old @grips)
      and identical(@needles, old @needles)
  }

  if @replay is not none { return close_replay() }
  match @tool {
    :hand => grab(pointer, point)
    :needle => sew_to(pointer, point)
  }
}

pub fn drag(pointer: Int, point: Vector) {
  spec passed = spots_along(old @now.figure(), old @needles.get(pointer)?.end else point, point)
  claim if old @needles.has(pointer) {
    sewn_just_at(old @now.man.suit, @now.man.suit, passed, old @thread)
  } else {
    identical(@now, old @now) and identical(@needles, old @needles)
  }

  if @needles.has(pointer) { sew_to(pointer, point) }
  if edit @grips.get(pointer) is some(grip) {
    grip.move_to(point)
    if grip.start.distance_to(point) > 30.0 { @untried.retain(handle => handle != grip.handle) }
  }
}

pub fn note_resize() {
  claim identical(@now, old @now)

  for _, edit grip in @grips { grip.is_adrift = true }
}

pub fn let_go(pointer: Int) {
  claim if old can_go_back(@history, @needles, @now.man.suit) {
    can_go_back(@history, @needles, @now.man.suit)
  }

  claim identical(@now, old @now)
  claim not @grips.has(pointer) and not @needles.has(pointer)
  claim if old @needles.get(pointer) is some(stroke) {
    identical(@history.sewings, (old @history).followed_by([stroke.sewing]))
  } else {
    identical(@history, old @history)
  }

  @grips.swap_remove(pointer)
  if @needles.get(pointer) is some(stroke) { @history.add([stroke.sewing]) }
  @needles.retain((id, _) => id != pointer)
}

pub fn let_go_of_everything() {
  claim if old can_go_back(@history, @needles, @now.man.suit) {
    can_go_back(@history, @needles, @now.man.suit)
  }

  claim identical(@now, old @now)
  claim @grips.is_empty() and @needles.is_empty()
  claim identical(@history.sewings, all_sewings(old @history, old @needles))

  @grips = Map()
  end_strokes()
}

fn end_strokes() {
  claim if old can_go_back(@history, @needles, @now.man.suit) {
    can_go_back(@history, @needles, @now.man.suit)
  }

  claim identical(@history.sewings, all_sewings(old @history, old @needles)) and @needles.is_empty()

  @history.add(@needles.values().map(stroke => stroke.sewing))
  @needles = Map()
}

fn grab(pointer: Int, point: Vector) {
  claim identical(@replay, old @replay)
  claim @now.man.suit == old @now.man.suit and identical(@needles, old @needles)

  handle = handle_at(@now.figure(), point) else return
  if @grips.any((_, grip) => grip.handle == handle) { return }
  if @routine is not none { @now.hold(at_ease) }
  @grips[pointer] = Grip { handle, from: @now.man.pose, start: point, end: point }
}

fn sew_to(pointer: Int, point: Vector) {
  claim identical(@replay, old @replay)
  claim if old can_go_back(@history, @needles, @now.man.suit) {
    can_go_back(@history, @needles, @now.man.suit)
  }

  spec passed = spots_along(old @now.figure(), old @needles.get(pointer)?.end else point, point)
  claim sewn_just_at(old @now.man.suit, @now.man.suit, passed, old @thread)
  claim is_extended(old @needles, @needles, pointer, old @now.man.suit, @now.man.suit)

  claim gains_those_under(
    old @history,
    @history,
    old @needles,
    pointer,
    old @now.man.suit,
    @now.man.suit,
  )

  was = copy @now.man.suit
  prove identical(was, old @now.man.suit)
    and identical(@history, old @history)
    and identical(@needles, old @needles)
  @now.sew(spots_along(@now.figure(), @needles.get(pointer)?.end else point, point), @thread)
  strokes.extend(edit @history, edit @needles, pointer, point, was, @now.man.suit)
}

pub fn choose(chosen: Thread) {
  claim identical(@now, old @now) and identical(@replay, old @replay)

  @thread = chosen
}

pub fn resew(place: Place) {
  claim if old can_go_back(@history, @needles, @now.man.suit) {
    can_go_back(@history, @needles, @now.man.suit)
  }

  claim sewn_just_at(old @now.man.suit, @now.man.suit, place.spots(), @thread) and @replay is none
  claim is_recorded(old @history, @history, old @needles, old @now.man.suit, @now.man.suit)

  close_replay()
  was = copy @now.man.suit
  prove identical(was, old @now.man.suit)
    and identical(@history, old @history)
    and identical(@needles, old @needles)
  @now.sew(place.spots(), @thread)
  strokes.record(edit @history, edit @needles, was, @now.man.suit)
}

pub fn mend() {
  claim if old can_go_back(@history, @needles, @now.man.suit) {
    can_go_back(@history, @needles, @now.man.suit)
  }

  claim mended_with(old @now.man.suit, @now.man.suit, @thread) and @replay is none
  claim is_recorded(old @history, @history, old @needles, old @now.man.suit, @now.man.suit)

  close_replay()
  was = copy @now.man.suit
  prove identical(was, old @now.man.suit)
    and identical(@history, old @history)
    and identical(@needles, old @needles)
  @now.mend(@thread)
  strokes.record(edit @history, edit @needles, was, @now.man.suit)
}

pub fn alter_and_mend() {
  claim if old can_go_back(@history, @needles, @now.man.suit) {
    can_go_back(@history, @needles, @now.man.suit)
  }

  claim if old @marked is some(spot) {
    altered_and_mended(old @now.man.suit, @now.man.suit, spot, @thread)
      and is_recorded(old @history, @history, old @needles, old @now.man.suit, @now.man.suit)
      and @replay is none
  } else {
    identical(@now, old @now) and identical(@history, old @history)
  }

  spot = copy @marked else return
  close_replay()
  was = copy @now.man.suit
  prove identical(was, old @now.man.suit)
    and identical(@history, old @history)
    and identical(@needles, old @needles)
  @now.alter_and_mend(spot, @thread)
  strokes.record(edit @history, edit @needles, was, @now.man.suit)
}

pub fn undo() {
  claim if old can_go_back(@history, @needles, @now.man.suit) {
    can_go_back(@history, @needles, @now.man.suit)
  }

  spec sewings = all_sewings(old @history, old @needles)
  claim if sewings.last() is some(latest) {
    latest.is_taken_back(old @now.man.suit, @now.man.suit)
      and identical(@history.sewings, sewings[..sewings.size - 1])
  } else {
    identical(@now, old @now)
  }

  claim identical(@now.incidents, old @now.incidents) and identical(@film, old @film)
  claim @replay is none and @needles.is_empty() and identical(@grips, old @grips)
  claim @thread == old @thread and @tool == old @tool
  claim @now.act?.routine == (old @now).act?.routine
  claim identical(@now.act?.began, (old @now).act?.began)
  claim identical(@now.seconds, old @now.seconds)

  close_replay()
  end_strokes()
  take_back_latest(edit @history, edit @now)
}

fn take_back_latest(edit earlier: History, edit show: Show) {
  claim every idle: Map<Int, Stroke> {
    if idle.is_empty() and can_go_back(old earlier, idle, old show.man.suit) {
      can_go_back(earlier, idle, show.man.suit)
    }
  }

  if earlier.take_latest() is some(sewing) { show.undo(sewing) }
}

fn has_a_sewing(earlier: History, under_way: Map<Int, Stroke>) -> Bool {
  claim result == not all_sewings(earlier, under_way).is_empty()

  not earlier.sewings.is_empty() or under_way.values().any(stroke => stroke.sewing.counts())
}

pub fn start_over() {
  claim @now.man.suit == Suit() and @replay is none
  claim can_go_back(@history, @needles, @now.man.suit) and not @history.has_forgotten
  claim @history.sewings.is_empty() and @needles.is_empty()
  claim every scene: Scene { not @film.has(scene) }

  close_replay()
  let_go_of_everything()
  @now = Show()
  @film = Film()
  @history = History()
}

// Replays the run in the book that has this id.
pub fn open_replay(id: Int) {
  claim identical(@now, old @now) and @grips.is_empty() and @needles.is_empty()
  claim if @replay is some(replay) and not identical(@replay, old @replay) {
    replay.run.id == id and every scene in replay.scenes { @film.has(scene) }
  }

  let_go_of_everything()
  prove identical(@replay, old @replay)
  run = @now.incidents.runs.first_where(run => run.id == id) else return
  @replay = Replay.of(@film, run)
}

pub fn close_replay() {
  claim identical(@now, old @now) and @replay is none

  @replay = none
}

pub fn play_or_pause() {
  claim identical(@now, old @now)

  if edit @replay is some(replay) { replay.play_or_pause() }
}

// Pauses the replay at its nearest snap, and returns any sound that's due.
pub fn step(direction: Direction) -> Cue? {
  claim identical(@now, old @now)

  if edit @replay is some(replay) { replay.step(direction) } else { none }
}

// Lets time pass, and returns the sounds that are due.
pub fn advance(seconds: F64) -> List<Cue> {
  claim nothing_healed(old @now.man.suit, @now.man.suit)
  claim same_threads_and_limits(old @now.man.suit, @now.man.suit)

  // Time stands still during a stroke of the needle. Otherwise its first stitch would take the pull
  // of the whole rip, and snap before the next was sewn.
  claim if not old @needles.is_empty() { @now.man.suit == old @now.man.suit }

  // It stands still during a replay too, down to the part of a tick that was left over.
  claim if old @replay is not none {
    identical(@now, old @now) and identical(@spare_seconds, old @spare_seconds)
  }

  if edit @replay is some(replay) { return replay.advance(seconds) }
  if @needles.is_empty() {
    pulled = if @grips.is_empty() { none } else { some(@aim) }
    @spare_seconds += seconds
    catch_up(edit @now, edit @film, edit @spare_seconds, pulled)
  }

  @now.take_cues()
}

// Runs as many ticks as there's time for, and leaves the rest of the time for the next frame.
fn catch_up(edit show: Show, edit film: Film, edit seconds: F64, pulled: Pose?) {
  claim nothing_healed(old show.man.suit, show.man.suit)
  claim same_threads_and_limits(old show.man.suit, show.man.suit)

  while seconds >= tick_seconds {
    seconds -= tick_seconds
    show.tick(pulled: pulled)
    film.shoot(show)
  }
}

// All that can be taken back, with any strokes that are under way as the latest.
spec fn all_sewings(earlier: History, under_way: Map<Int, Stroke>) -> [Sewing] {
  earlier.followed_by(sewings_of(under_way))
}

// One run, watched again. A replay only moves among scenes from the film, and makes up none.
import ../rules/gentleman { tick_seconds }
import ./cue { Cue }
import ./film { Film }
import ./incidents { Run }
import ./scene { Scene, Snap }

pub type Replay {
  pub readonly run: Run,
  pub readonly scenes: List<Frozen<Scene>>,

  // Which of the scenes is showing.
  pub readonly at: Size = 0,
  pub readonly is_playing: Bool = true,

  // The show's time that has passed, but isn't yet enough for the next scene.
  spare_seconds: F64 = 0.0,
}
  claim @at < @scenes.size
  claim every method {
    identical(@scenes, old @scenes) and identical(@run, old @run)
  }

// This is none if the film has nothing of the run.
pub fn Replay.of(film: Film, run: Run) -> Replay? {
  claim if result is some(replay) {
    identical(replay.run, run) and every scene in replay.scenes { film.has(scene) }
  }

  scenes = film.scenes_of(run)
  if scenes.is_empty() { none } else { Replay { run, scenes } }
}

pub fn Replay.scene(self) -> read Scene { @scenes[@at].value }

// Lets real time pass, and returns the sounds of the snaps that went by, in any seam.
pub fn Replay.advance(edit self, seconds: F64) -> List<Cue> {
  var cues = List<Cue>()
  if not @is_playing { return cues }
  @spare_seconds += seconds / (if @run.is_racing() { 8.0 } else { 2.0 })
  while @spare_seconds >= tick_seconds and not @is_at_end() {
    @spare_seconds -= tick_seconds
    @at += 1
    if @scene().snap is some(snap) { cues.push(snap.cue()) }
  }

  if @is_at_end() { @pause_at(@at) }
  cues
}

pub fn Replay.play_or_pause(edit self) {
  if not @is_playing and @is_at_end() { @at = 0 }
  @is_playing = not @is_playing
}

fn Replay.is_at_end(self) -> Bool { @at == @scenes.size - 1 }

fn Replay.pause_at(edit self, at: Size) {
  require at < @scenes.size

  @at = at
  @is_playing = false
  @spare_seconds = 0.0
}

pub type Direction = earlier | later

// Where the run's nearest snap is in that direction, apart from any in the scene that's showing.
pub fn Replay.nearest_snap(self, direction: Direction) -> Size? {
  match direction {
    :earlier => @scenes[..@at].find_last_where(scene => is_snap_of(@run, scene))
    :later => @at + 1 + (try @scenes[@at + 1..].find_where(scene => is_snap_of(@run, scene)))
  }
}

// Pauses just after the nearest snap. Going forward passes that snap, so this returns its sound.
pub fn Replay.step(edit self, direction: Direction) -> Cue? {
  @pause_at(try @nearest_snap(direction))
  if direction == :later { @scene().snap?.cue() } else { none }
}

// The run's latest snap so far.
pub fn Replay.marked(self) -> Snap? {
  @scenes[..=@at].last_where(scene => is_snap_of(@run, scene))?.snap
}

// Such as "Snap 1 of 12: Back, stitch 7, 1848 g against a limit of 1672 g".
pub fn Replay.caption(self) -> Text? {
  Snap { broke, run } = try @marked()
  place = broke.spot.place
  noun = if place.has_buttons() { "button" } else { "stitch" }
  "Snap {run.count} of {@run.count}: {place.label}, {noun} {broke.spot.at + 1}, "
    + "{broke.load} g against a limit of {broke.limit} g"
}

fn is_snap_of(run: Run, scene: Scene) -> Bool { scene.snap?.run.id == run.id }

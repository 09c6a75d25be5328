// The film of this suit, and the replay that's open.
part of performance

// What has happened in this suit, for replays.
var film = Film()

// While there's a replay, it's what the stage and the gauges show, and the real show stands still.
pub var replay: Replay? = none

pub live shown = if @replay is some(replay) { replay.scene() } else { @now.scene() }

// The stitch or button that the replay has marked.
pub live marked = @replay?.marked()?.broke.spot

// Replays the run in the book that has this id.
pub fn open_replay(id: Int) {
  claim identical(@fitting.show, old @fitting.show)
    and @grips.is_empty()
    and @fitting.strokes().is_empty()
  claim if @replay is some(replay) and not identical(@replay, old @replay) {
    replay.run.id == id and every scene in replay.scenes { @film.has(scene) }
  }

  let_go_of_everything()
  run = @fitting.show.incidents.runs.first_where(run => run.id == id) else return
  @replay = Replay.of(@film, run)
}

pub fn close_replay() {
  claim identical(@fitting.show, old @fitting.show) and @replay is none

  @replay = none
}

pub fn play_or_pause() {
  claim identical(@fitting.show, old @fitting.show)

  if edit @replay is some(replay) { replay.play_or_pause() }
}

// Pauses the replay at its nearest snap, and returns any sound that's due.
pub fn step(direction: Direction) -> Cue? {
  claim identical(@fitting.show, old @fitting.show)

  if edit @replay is some(replay) { replay.step(direction) } else { none }
}

// The buttons that open a replay, and the controls of one that's open.
import icons { Icon }
import ./performance
import ./show/incidents { Run }
import ./show/replay { Direction }
import ./sound

// The id of the button that opened the replay, which gets the focus back.
var opener = ""

fn open(run: Run, button: Str) {
  @opener = button
  performance.open_replay(run.id)
  Window.focus("play")
}

pub fn close() {
  if performance.replay is none { return }
  performance.close_replay()
  Window.focus(@opener)
}

fn step(direction: Direction) {
  if performance.step(direction) is some(cue) { sound.play(cue) }
}

pub fn alter_and_mend() {
  performance.alter_and_mend()
  Window.focus(@opener)
}

// This is disabled if there's no run.
pub view ReplayButton(id: HtmlName, run: Run?, ...button) {
  <button
    type="button"
    id={id}
    disabled={run is none}
    on.click={if run is some(it) { open(it, id) }}
    ...
  >
    "Replay"
  </button>
}

pub view ReplayControls() {
  if performance.replay is some(replay) {
    <section class="replay" aria-label="Replay controls">
      <p role="status">{replay.caption() else ""}</p>
      <div>
        <button type="button" id="play" on.click={performance.play_or_pause()}>
          <Icon name={if replay.is_playing { icons.pause } else { icons.play }}/>
          if replay.is_playing { "Pause" } else { "Play" }
        </button>
        <button
          type="button"
          disabled={replay.nearest_snap(:earlier) is none}
          on.click={step(:earlier)}
        >
          "Previous snap"
        </button>
        <button
          type="button"
          disabled={replay.nearest_snap(:later) is none}
          on.click={step(:later)}
        >
          "Next snap"
        </button>
        <button
          type="button"
          class="primary"
          disabled={performance.marked is none}
          on.click={alter_and_mend()}
        >
          "Alter and mend"
        </button>
        <button type="button" on.click={close()}>"Close"</button>
      </div>
    </section>
  }
}

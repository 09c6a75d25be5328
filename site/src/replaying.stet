// The buttons that open a replay, and the controls of one that's open.
import icons { Icon }
import ./performance
import ./show/incidents { Run }
import ./show/replay { Replay }

// The id of the button that opened the replay, which gets the focus back.
var opener = ""

fn open(run: Run, button: Str) {
  @opener = button
  performance.open_replay(run.id)
  Window.focus("play")
}

pub fn close() {
  if performance.replay is none { return }
  performance.close_replay()
  Window.focus(@opener)
}

// This is disabled if there's no run.
pub view ReplayButton(id: HtmlName, run: Run?, ...button) {
  <button
    type="button"
    id={id}
    disabled={run is none}
    on.click={if run is some(it) { open(it, id) }}
    ...
  >
    "Replay"
  </button>
}

pub view ReplayControls() {
  if performance.replay is some(replay) {
    <section class="replay" aria-label="Replay controls">
      <div>
        <button type="button" id="play" on.click={performance.play_or_pause()}>
          <Icon name={if replay.is_playing { icons.pause } else { icons.play }}/>
          if replay.is_playing { "Pause" } else { "Play" }
        </button>
        <button type="button" on.click={close()}>"Close"</button>
      </div>
    </section>
  }
}

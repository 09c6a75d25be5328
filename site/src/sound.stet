// Whether the sound is on, and the button that says so.
import icons { Icon }
import storage
import ./show/cue { Cue }
import ./speaker { Speaker }

live is_on = storage.slot("sound", true)

pub fn play(cue: Cue) {
  claim if not old @is_on.value { Speaker.play never called }

  if @is_on.value { Speaker.play(cue) }
}

// The gong rings for seconds, and another tab can mute this one too.
task hush_when_muted {
  run while not @is_on.value

  Speaker.hush()
}

pub view SoundButton() {
  <button
    type="button"
    class="icon"
    aria-label={if @is_on.value { "Mute" } else { "Unmute" }}
    on.click={@is_on.set(not @is_on.value)}
  >
    <Icon name={if @is_on.value { icons.volume_2 } else { icons.volume_x }}/>
  </button>
}

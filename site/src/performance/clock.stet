// How time passes, and when it stands still.
part of performance

// Time that has passed, but isn't yet enough for a tick.
var spare_seconds = 0.0

// Lets time pass, and returns the sounds that are due.
pub fn advance(seconds: F64) -> List<Cue> {
  claim nothing_healed(old @fitting.suit(), @fitting.suit())
  claim same_threads_and_limits(old @fitting.suit(), @fitting.suit())

  // Time stands still during a stroke of the needle. Otherwise its first stitch would take the pull
  // of the whole rip, and snap before the next was sewn.
  claim if not old @fitting.strokes().is_empty() { @fitting.suit() == old @fitting.suit() }

  // It stands still during a replay too, down to the part of a tick that was left over.
  claim if old @replay is not none {
    identical(@fitting.show, old @fitting.show) and identical(@spare_seconds, old @spare_seconds)
  }

  if edit @replay is some(replay) { return replay.advance(seconds) }
  if @fitting.strokes().is_empty() {
    pulled = if @grips.is_empty() { none } else { some(@aim) }
    @spare_seconds += seconds
    catch_up(edit @fitting, edit @film, edit @spare_seconds, pulled)
  }

  @fitting.take_cues()
}

// Runs as many ticks as there's time for, and leaves the rest of the time for the next frame.
fn catch_up(edit fitting: Fitting, edit film: Film, edit seconds: F64, pulled: Pose?) {
  claim nothing_healed(old fitting.suit(), fitting.suit())
  claim same_threads_and_limits(old fitting.suit(), fitting.suit())

  while seconds >= tick_seconds {
    seconds -= tick_seconds
    fitting.tick(pulled)
    film.shoot(fitting.show)
  }
}

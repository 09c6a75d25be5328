// The scenes that a replay could ask for, one for each tick, just as the show left them.
import ../rules/gentleman { tick_seconds }
import ./incidents { Run, lull_seconds }
import ./scene { Scene }
import ./show { Show }

// A replay begins a quarter of a second before its run, and ends as long after it. The extra half
// of a tick allows for rounding.
const margin_seconds = 0.25 + tick_seconds / 2.0

// Both lists are in the order that things happened. `recent` has every scene for the length of a
// lull, since a snap may yet begin a run or carry one on. After that, only a run's own are `kept`.
pub type Film { kept: List<Frozen<Scene>> = [], recent: List<Frozen<Scene>> = [] }

pub fn Film.new() -> Film {
  claim every scene: Scene { not result.has(scene) }

  Film {}
}

// Call this after each tick.
pub fn Film.shoot(edit self, show: Show) {
  claim @has(show.scene())
  claim every scene: Scene {
    if @has(scene) { (old self).has(scene) or identical(scene, show.scene()) }
  }

  runs = show.incidents.runs
  if @recent.first() is some(oldest) and show.seconds - oldest.seconds > lull_seconds {
    if is_in_any(runs, oldest) { @kept.push(oldest) }
    @recent.remove(0)
  }

  @recent.push(Frozen.of(show.scene()))

  // The oldest run has dropped out of the book.
  if @kept.first() is some(oldest) and not is_in_any(runs, oldest) {
    @kept.retain(scene => is_in_any(runs, scene))
  }
}

pub fn Film.scenes_of(self, run: Run) -> List<Frozen<Scene>> {
  claim every scene in result { @has(scene) }

  (@kept + @recent).filter(scene => is_in(run, scene))
}

fn is_in(run: Run, scene: Scene) -> Bool {
  run.began - margin_seconds <= scene.seconds <= run.ended + margin_seconds
}

fn is_in_any(runs: [Run], scene: Scene) -> Bool { runs.any(run => is_in(run, scene)) }

pub spec fn Film.has(self, scene: Scene) -> Bool {
  (any it in @kept { identical(it.value, scene) })
    or (any it in @recent { identical(it.value, scene) })
}

import ../rules/pattern { Place }
import ../rules/pose { AnyPose, Pose }
import ../rules/thread { Thread }
import ./studio { Studio }

// Whether each run in the book has the thirty ticks before its first snap, the thirty after its
// last and all between, so far as those have happened.
fn Studio.has_every_run(self) -> Bool {
  every run in @show.incidents.runs {
    first = @every_scene.find_where(scene => scene.snap?.run.id == run.id) else panic("it snapped")
    last =
      @every_scene.find_last_where(scene => scene.snap?.run.id == run.id) else panic("it snapped")
    @film.scenes_of(run).map(scene => scene.value)
      == @every_scene[max(first - 30, 0)..min(last + 31, @every_scene.size)]
  }
}

type Ticks = Int where 0 <= it <= 150

data Turn { aim: AnyPose, ticks: Ticks, resewn: (Place, Thread)? }

test "in any play, the film has just what happened round each run" (turns: [Turn; 4]) {
  var studio = Studio()
  for Turn { aim, ticks, resewn } in turns {
    studio.hold(aim.pose(), ticks)
    if resewn is some((place, thread)) { studio.show.sew(place.spots(), thread) }
    expect studio.has_every_run()
  }
}

test "a run that goes on after the longest lull has no hole in it" {
  var lulls = List<F64>()
  for rest in 60..90 {
    var studio = Studio()
    while studio.show.snap is none { studio.hold(Pose { bow: 0.68 }, 1) }
    studio.hold(Pose {}, rest)
    while studio.show.snap is none { studio.hold(Pose { bow: 0.9 }, 1) }
    expect studio.has_every_run()
    lulls.push(studio.show.incidents.runs[0].seconds())
  }

  // Some carried the run on at the last moment, and some were too late.
  expect lulls.any(lull => lull > 0.99) and lulls.has(0.0)
}

test "the film keeps nothing of a quiet spell, or of a run that has left the book" {
  var studio = Studio()
  studio.hold(Pose {}, 600)
  expect studio.film.kept.is_empty() and studio.film.recent.size <= 122

  for _ in 0..35 {
    studio.show.sew(Place.sleeve.spots(), :tight)
    studio.hold(Pose { reach: 1.0 }, 100)
  }

  studio.hold(Pose {}, 600)
  runs = studio.show.incidents.runs
  expect runs.size == 30 and runs[29].id > 1 and studio.has_every_run()
  expect studio.film.kept.all(scene => is_in_any(runs, scene))
}

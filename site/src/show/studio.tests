// What the tests of the film and of replays share.
import ../rules/pose { Pose }
import ./film { Film }
import ./routine { Routine }
import ./scene { Scene }
import ./show { Show }

// A show with its film, and a plain record of every tick to compare that with.
pub data Studio { show: Show, film: Film, every_scene: List<Scene> = [] }

pub fn Studio.new() -> Studio { Studio { show: Show(), film: Film() } }

pub fn Studio.performing(routine: Routine, seconds: F64) -> Studio {
  var studio = Studio()
  studio.show.perform(routine)
  studio.wait(seconds)
  studio
}

pub fn Studio.wait(edit self, seconds: F64) {
  end = @show.seconds + seconds
  while @show.seconds < end { @tick() }
}

pub fn Studio.hold(edit self, pose: Pose, ticks: Int) {
  @show.hold(pose)
  for _ in 0..ticks { @tick() }
}

fn Studio.tick(edit self) {
  @show.tick()
  @film.shoot(@show)
  @every_scene.push(@show.scene())
}

// The short-lived fuss round a snap: a sound spelled out, and scraps in the air.
import ../rules/pattern { Spot }
import ../rules/thread { Thread }
import ../shape/figure { Figure }
import ../shape/vector { Vector, heading, xy }
import ./incidents { Run }
import ./words { Word }

// A scrap is a snippet of thread, or else a tuft of stuffing.
pub data Scrap { thread: Thread?, position: Vector, velocity: Vector, spin: F64, age: F64 = 0.0 }

pub const scrap_seconds = 1.8

pub data Fuss { words: List<Word> = [], scraps: List<Scrap> = [] }

pub fn Fuss.exclaim(edit self, text: Str, position: Vector, size: F64, tilt: F64) {
  @words.push(Word { text, position, size, tilt })
}

pub fn Fuss.add_snap(edit self, figure: Figure, spot: Spot, thread: Thread, run: Run) {
  position = figure.position_of(spot)
  outward = (position - figure.trunk.at(xy(0.0, 90.0))).angle()
  scatter = (F64(run.id * 7 + run.count) * 2.4).sin()
  if noise_of(spot, thread, run) is some((text, size)) {
    @exclaim(
      text,
      position + heading(outward + scatter * 0.5) * (56.0 + size),
      size,
      scatter * 0.25,
    )
  }

  @scraps.push(Scrap {
    thread,
    position,
    velocity: heading(outward + scatter) * 330.0,
    spin: 14.0 * scatter,
  })

  if spot.place.hides == :stuffing {
    velocity = heading(outward * 0.6 - scatter * 0.9) * (380.0 + 120.0 * scatter)
    @scraps.push(Scrap { thread: none, position, velocity, spin: 2.0 * scatter })
  }
}

// A racing rip gets one large word, where a word for each stitch would be a blur.
fn noise_of(spot: Spot, thread: Thread, run: Run) -> (Text, F64)? {
  if spot.place.has_buttons() { return (["PING!", "POP!", "PTOO!"][run.count % 3], 32.0) }
  if run.is_racing() {
    return if run.count == 4 { ("RRRRIP!", 54.0) } else { none }
  }

  match thread {
    :loose => (["tik", "tk"][run.count % 2], 27.0)
    :tight => ("snik", 24.0)
    :elastic => ("twang", 26.0)
  }
}

pub fn Fuss.settle(edit self, seconds: F64) {
  for edit word in @words {
    word.age += seconds
    word.position.y -= 22.0 * seconds
  }

  for edit scrap in @scraps {
    scrap.age += seconds
    weight = if scrap.thread is none { 170.0 } else { 520.0 }
    scrap.velocity += (xy(0.0, weight) - scrap.velocity * 3.0) * seconds
    scrap.position += scrap.velocity * seconds
    scrap.position.y = min(scrap.position.y, 0.0)
  }

  @words.retain(word => word.age < word.lifetime())
  @scraps.retain(scrap => scrap.age < scrap_seconds)
}

// The stitches and buttons along a seam.
import browser
import ../rules/pattern { Spot }
import ../rules/seam { Fastening }
import ../rules/thread { Thread }
import ../shape/vector { Vector, eased, xy }
import ./brush { Pen, brass, disc, ink, line, placed }
import ./shown_seam { ShownSeam }
import ./underlayers { draw_gap }

const alarm_red = "#ff3d1f"

pub table color_of(thread: Thread) -> Literal {
  :loose   => "#5cc8ff"
  :tight   => "#ffd84d"
  :elastic => "#62e388"
}

pub fn draw_seam(pen: Pen, shown: ShownSeam) {
  for spot in shown.place.spots() { draw_creases(pen, shown, spot) }
  draw_gap(pen, shown)
  for spot in shown.place.spots() {
    fastening = shown.seam.fastenings[spot.at]
    if not fastening.is_holding() {
      draw_loose_ends(pen, shown, spot)
    } else if shown.place.has_buttons() {
      draw_sewn_button(pen, shown, spot)
    } else {
      draw_stitch(pen, shown, spot)
    }
  }
}

// The cloth puckers on each side of a stitch, and further as its load grows.
fn draw_creases(pen: Pen, shown: ShownSeam, spot: Spot) {
  strain = min(shown.seam.fastenings[spot.at].strain(), 1.2)
  if strain < 0.25 { return }
  start = shown.widths[spot.at] + 7.0
  length = strain * (if spot.at % 2 == 0 { 16.0 } else { 10.0 })
  for side in [-1.0, 1.0] {
    ends = [
      shown.point(spot.along(), side * start),
      shown.point(spot.along(), side * (start + length)),
    ]
    line(pen, ends, "rgb(20 8 24 / {0.45 * strain})", 1.6)
  }
}

// A loose stitch sags until it takes a load, and an elastic one is a zigzag that pulls straight.
fn draw_stitch(pen: Pen, shown: ShownSeam, spot: Spot) {
  fastening = shown.seam.fastenings[spot.at]
  reach = shown.widths[spot.at] + 5.0
  give = (1.0 - min(fastening.strain(), 1.0)) * 0.22 / F64(shown.place.count)
  bends = match fastening.thread {
    :loose => [0.0, give, give, 0.0]
    :tight => [0.0, 0.0, 0.0, 0.0]
    :elastic => [0.0, give, -give, 0.0]
  }

  shiver = shiver_of(fastening, spot, shown.seconds)
  points = List.filled_by(
    4,
    i => shown.point(spot.along() + bends[i], reach * (F64(i) / 1.5 - 1.0)) + shiver,
  )
  if heat_of(fastening) > 0.0 { line(pen, points, alarm_red, 5.0 + 6.0 * heat_of(fastening)) }
  line(pen, points, ink, 5.0)
  line(pen, points, color_of(fastening.thread), 2.8)
}

fn draw_sewn_button(pen: Pen, shown: ShownSeam, spot: Spot) {
  fastening = shown.seam.fastenings[spot.at]
  center = shown.point(spot.along(), 0.0) + shiver_of(fastening, spot, shown.seconds) * 1.5
  disc(pen, center, 9.0 + 6.0 * heat_of(fastening), alarm_red)
  draw_button(pen, center, 0.0, fastening.thread)
}

pub fn draw_button(pen: Pen, center: Vector, angle: F64, thread: Thread) {
  placed(pen, center, angle, () => {
    disc(pen, Vector {}, 8.5, brass, outline: 1.8)
    disc(pen, Vector {}, 5.2, "#6b4312")
    for slant in [-2.8, 2.8] {
      line(pen, [xy(-2.8, slant), xy(2.8, -slant)], color_of(thread), 1.8)
    }
  })
}

// A stitch is ringed in red as it nears its limit.
fn heat_of(fastening: Fastening) -> F64 { eased((fastening.strain() - 0.7) / 0.3) }

fn shiver_of(fastening: Fastening, spot: Spot, seconds: F64) -> Vector {
  phase = seconds * 70.0 + F64(spot.at) * 2.0
  xy(phase.sin(), (phase * 1.3).cos()) * eased((fastening.strain() - 0.85) / 0.15)
}

fn draw_loose_ends(pen: Pen, shown: ShownSeam, spot: Spot) {
  width = shown.widths[spot.at]
  for side in [-1.0, 1.0] {
    root = shown.point(spot.along(), side * (width + 5.0))
    middle = shown.point(spot.along(), side * (width + 1.0))
    tip = middle + xy(3.0 * (shown.seconds * 3.0 + F64(spot.at) * 1.7 + side).sin(), 5.0)
    line(pen, [root, middle, tip], color_of(shown.seam.fastenings[spot.at].thread), 1.7)
  }
}

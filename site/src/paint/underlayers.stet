// What shows through a seam's gap.
import math { pi }
import ../rules/pattern { Place, Underlayer }
import ../shape/curve
import ../shape/vector { Vector, xy }
import ./brush { Pen, disc, inside, line, patch, white }
import ./shown_seam { ShownSeam }

const polka_red = "#e0303c"
const stuffing_white = "#f4f1e4"
const shirt_blue = "#d5e6f5"

pub fn draw_gap(pen: Pen, shown: ShownSeam) {
  // However it has ripped and however he stands, it's filled, and only as what's meant to be there.
  claim brush.fill called
  claim before brush.fill(_, color) { may_show(shown.place, color) }
  claim before brush.stroke(_, color) { may_show(shown.place, color) or color == brush.ink }

  // These paint without going through those two.
  claim never uses brush.cutout
  claim never uses brush.flourish
  claim never uses brush.write
  claim never uses brush.plump

  edge = edge_of(shown)
  outline =
    edge.map(it => shown.point(it.x, it.y)) + edge.reversed().map(it => shown.point(it.x, -it.y))
  patch(pen, outline, color_behind(shown.place.hides), outline: 1.8)
  match shown.place.hides {
    :shorts => inside(pen, outline, () => draw_polka_dots(pen, shown))
    :stuffing => draw_stuffing(pen, shown)
    :shirt => inside(pen, outline, () => draw_shirt_stripes(pen, shown))
  }
}

table color_behind(layer: Underlayer) -> Literal {
  :shorts   => white
  :stuffing => stuffing_white
  :shirt    => shirt_blue
}

// One edge of a gap, where x is how far along the seam, and y is how far aside. The cloth gapes a
// little more between two stitches than at either, and much more between two buttons.
fn edge_of(shown: ShownSeam) -> List<Vector> {
  count = shown.place.count
  scallop = if shown.place.has_buttons() { 13.0 } else { 1.5 }
  var corners: List<Vector> = [xy(0.0, 0.0)]
  for spot in shown.place.spots() {
    corners.push(xy(spot.along(), shown.widths[spot.at]))
    if spot.at + 1 == count { continue }
    strain =
      min(shown.seam.fastenings[spot.at].strain(), shown.seam.fastenings[spot.at + 1].strain())
    between = (shown.widths[spot.at] + shown.widths[spot.at + 1]) / 2.0
    corners.push(xy(spot.along() + 0.5 / F64(count), between + scallop * min(strain * strain, 1.0)))
  }

  corners.push(xy(1.0, 0.0))
  List.filled_by(49, step => curve.point_on(corners, F64(step) / 48.0))
}

fn draw_polka_dots(pen: Pen, shown: ShownSeam) {
  for row in 0..=12 {
    for column in -3..=3 {
      if (row + column).floor_mod(2) == 1 { continue }
      disc(pen, shown.point(F64(row) / 12.0, F64(column) * 12.0), 4.8, polka_red)
    }
  }
}

fn draw_shirt_stripes(pen: Pen, shown: ShownSeam) {
  for column in -3..=3 {
    stripe = List.filled_by(7, step => shown.point(F64(step) / 6.0, F64(column) * 7.0 + 3.5))
    line(pen, stripe, "#86aed6", 1.8)
  }
}

// Stuffing billows out wherever a stitch has gone.
fn draw_stuffing(pen: Pen, shown: ShownSeam) {
  var puffs = List<(Vector, F64)>()
  for spot in shown.place.spots() {
    if shown.seam.fastenings[spot.at].is_holding() { continue }
    width = shown.widths[spot.at]
    for side in [-1.0, 1.0] {
      lump = (F64(spot.at) * 2.4 + side).sin()
      puffs.push(
        (
          shown.point(spot.along(), side * width * (0.42 + 0.2 * lump)),
          width * (0.55 + 0.12 * lump),
        )
      )
    }
  }

  for (center, radius) in puffs { disc(pen, center, radius + 1.6, "#6f6a5c") }
  for (center, radius) in puffs { disc(pen, center, radius, stuffing_white) }
  for (center, radius) in puffs {
    brush.curl(pen, center, radius * 0.55, radius, radius + pi * 0.7, "#c4bea8", 1.4)
  }
}

// The colors are spelled out again, so that a slip in one above doesn't change this too.
spec fn may_show(place: Place, color: Str) -> Bool {
  is_shorts = color == "#fffaf0" or color == "#e0303c"
  is_shirt = color == "#d5e6f5" or color == "#86aed6"
  is_stuffing = color == "#f4f1e4" or color == "#c4bea8" or color == "#6f6a5c"
  match place {
    :seat | :leg => is_shorts
    :waistcoat => is_shirt
    :back | :sleeve => is_stuffing
  }
}

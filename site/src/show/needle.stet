// Which stitches a needle passes over.
import ../rules/pattern { Spot, all_spots }
import ../shape/figure { Figure }
import ../shape/vector { Vector }

// A needle takes the nearest stitch, if that's within this distance.
const reach = 20.0

pub fn spot_at(figure: Figure, point: Vector) -> Spot? { spots_along(figure, point, point).first() }

// A quick hand reports few points, so this follows the line between two of them.
pub fn spots_along(figure: Figure, from: Vector, to: Vector) -> List<Spot> {
  places = all_spots().map(spot => (spot, figure.position_of(spot)))
  steps = (from.distance_to(to) / 3.0).ceil().to_int_clamped(1, 500)
  var found = List<Spot>()
  for step in 0..=steps {
    point = from.toward(to, F64(step) / F64(steps))
    (spot, position) = places.min_by(((_, it)) => it.distance_to(point)) else continue
    if position.distance_to(point) <= reach and not found.has(spot) { found.push(spot) }
  }

  found
}

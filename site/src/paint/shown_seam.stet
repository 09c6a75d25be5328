import ../rules/pattern { Place }
import ../rules/seam { Seam }
import ../shape/figure { Figure }
import ../shape/vector { Vector }

// One seam as it stands in this frame.
pub data ShownSeam {
  figure: read Figure,
  place: Place,
  seam: read Seam,
  widths: [F64],
  seconds: F64,
}

pub fn ShownSeam.point(self, along: F64, aside: F64) -> Vector {
  @figure.on_seam(@place, along, aside)
}

// The three ways to sew a stitch. Stretch is in thousandths of what a full pose asks of a seam, and
// loads are in grams.

// A stitch takes no load until the seam has stretched by its `slack`. From there it takes
// `stiffness` grams for each hundred of stretch, and an average one can bear `strength` grams.
// `tug` is how much a suit sewn with it would tighten round any one seam, and `patience` is how
// many seconds it lasts when it's only just past its limit.
pub table Thread | label: Str | slack: Size | stiffness: Size | strength: Size | tug: F64
    | patience: F64 {
  loose   | "Loose"   | 400 | 150 | 540  | -0.2 | 0.8
  tight   | "Tight"   | 0   | 200 | 1760 | 0.0  | 0.15
  elastic | "Elastic" | 0   | 60  | 870  | 0.25 | 0.4
}

// The load that a stitch of this thread takes from the cloth, before any neighbor hands it more.
pub fn Thread.load_at(self, stretch: Size) -> Size { max(0, stretch - @slack) * @stiffness / 100 }

expect Thread.loose.load_at(400) == 0 and Thread.loose.load_at(800) == 600
expect Thread.tight.load_at(400) == 800
expect Thread.elastic.load_at(400) == 240

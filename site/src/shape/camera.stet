// How the stage fits into a canvas of any shape.
import ./bounds { Bounds }
import ./vector { Vector, xy }

// This much of the stage is always in view, round this point.
pub const least_width = 680.0
const least_height = 740.0
const center = xy(50.0, -325.0)
pub const always_in_view = Bounds { center, reach: xy(least_width, least_height) / 2.0 }

// The canvas's size, in the page's pixels.
pub data Camera { width: F64 = least_width, height: F64 = least_height }

// A canvas that's hidden has no size, and counts as one pixel.
fn Camera.size(self) -> Vector { xy(max(@width, 1.0), max(@height, 1.0)) }

pub fn Camera.zoom(self) -> F64 { min(@size().x / least_width, @size().y / least_height) }
pub fn Camera.extent(self) -> Vector { @size() / @zoom() }
pub fn Camera.top_left(self) -> Vector { center - @extent() / 2.0 }
pub fn Camera.to_stage(self, pixel: Vector) -> Vector { @top_left() + pixel / @zoom() }
pub fn Camera.to_pixel(self, point: Vector) -> Vector { (point - @top_left()) * @zoom() }

test "a wide canvas shows more of the wings, at a scale that its height sets" {
  camera = Camera { width: 1000.0, height: 370.0 }
  expect camera.to_stage(xy(0.0, 370.0)) == xy(-950.0, 45.0)
  expect camera.to_pixel(xy(50.0, -325.0)) == xy(500.0, 185.0)
}

test "the whole stage is in view on a canvas of any size, even one that has been squeezed to nothing" {
  sizes = [0.0, 1.0, 5.0, 14.0, 300.0, 8000.0]
  for width in sizes {
    for height in sizes {
      extent = Camera { width, height }.extent()
      expect extent.x.round() >= least_width and extent.y.round() >= least_height
    }
  }
}

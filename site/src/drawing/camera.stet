// Fits a skeleton and its visitor into the picture, both at one scale.
import ../rules/point { Point }
import ./figure { Figure }

// The picture's own units.
pub const width = 1200.0
pub const height = 660.0
pub const floor = 530.0

// The margins leave room for the labels.
const side_margin = 50.0
const top_margin = 100.0

// These are in centimeters.
pub const visitor_height = 140.0
const visitor_room = 130.0

pub data Extent { left: F64, right: F64, top: F64 }

pub fn Extent.new(figure: Figure) -> Extent {
  var extent = Extent { left: 0.0, right: 0.0, top: 0.0 }
  for point in figure.extremes() {
    extent.left = min(extent.left, point.x)
    extent.right = max(extent.right, point.x)
    extent.top = max(extent.top, point.y)
  }

  extent
}

pub fn Extent.visitor_x(self) -> F64 { @right + 0.65 * visitor_room }

// `scale` is the picture's units to a centimeter, and `hips` is where x = 0 falls in the picture.
pub data Camera { scale: F64, hips: F64 }

pub fn Camera.new(extent: Extent) -> Camera {
  span = extent.right + visitor_room - extent.left
  scale =
    min((width - 2.0 * side_margin) / span, (floor - top_margin) / max(extent.top, visitor_height))
  Camera { scale, hips: (width - span * scale) / 2.0 - extent.left * scale }
}

pub fn Camera.project(self, point: Point) -> Point {
  Point(@hips + point.x * @scale, floor - point.y * @scale)
}

// Finds a place on the plumb line for the balance sign.
import ../rules/point { Point }
import ./camera { Camera, floor }
import ./figure { Figure }

// These are in the picture's units. The arrow is at the foot of the plumb line.
pub const radius = 12.0
pub const arrow_height = 15.0

// This leaves room for the sign's rim, and a little gap.
const clearance = radius + 3.0

// The sign stays above the arrow, though the balance point can sink to the floor during a move.
const lowest = floor - arrow_height - clearance

// The sign is at the balance point, unless the spine is there. Then it slides to the nearer side of
// the spine, or above it if there's no room below.
pub fn place(figure: Figure, camera: Camera) -> Point {
  balance = camera.project(figure.balance)
  wanted = Point(balance.x, min(balance.y, lowest))
  in_the_way = figure.backbones
    .map(drawn => drawn.outline.map(point => camera.project(point)))
    .filter(outline => comes_near(outline, wanted.x))
  heights = in_the_way.flat_map(outline => outline.map(point => point.y))
  above = (heights.min() else return wanted) - clearance
  below = (heights.max() else return wanted) + clearance
  if not (above < wanted.y < below) { return wanted }

  goes_below = below <= lowest and below - wanted.y <= wanted.y - above
  Point(wanted.x, if goes_below { below } else { above })
}

fn comes_near(outline: [Point], x: F64) -> Bool {
  outline.any(point => point.x > x - clearance) and outline.any(point => point.x < x + clearance)
}

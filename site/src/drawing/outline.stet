// Bones are drawn as smooth, closed curves, which stay inside a ring of points.
import ../rules/point { Point, heading }

// A point that's given twice makes a corner.
pub type Outline = List<Point>

// SVG's y runs down the page, so it's flipped here.
pub fn coordinates(point: Point) -> Text { "{point.x.to_fixed(1)} {(-point.y).to_fixed(1)}" }

pub fn path(outline: [Point]) -> Text {
  last = outline.last() else return ""
  var text = "M{coordinates(last.toward(outline[0], 0.5))}"
  for i, point in outline {
    halfway = point.toward(outline[(i + 1) % outline.size], 0.5)
    text.add("Q{coordinates(point)} {coordinates(halfway)}")
  }

  text + "Z"
}

// A band that runs through these places, and has the given width at each.
pub fn ribbon(stops: [(Point, F64)]) -> Outline {
  var left = List<Point>(), right = List<Point>()
  for i, (place, width) in stops {
    course = stops[min(i + 1, stops.size - 1)].0 - stops[max(i - 1, 0)].0
    across = heading(course.angle() + 90.0) * (width / 2.0)
    left.push(place + across)
    right.push(place - across)
  }

  left + right.reversed()
}

// A shaft with a knob at each end.
pub fn long_bone(from: Point, to: Point, thickness: F64) -> Outline {
  knob = thickness + min(thickness, 0.22 * (to - from).length())
  widths = [
    (-0.03, 0.8 * knob),
    (0.07, knob),
    (0.22, thickness),
    (0.78, thickness),
    (0.93, knob),
    (1.03, 0.8 * knob),
  ]
  ribbon(widths.map(((share, width)) => (from.toward(to, share), width)))
}

expect path([Point(0.0, 2.0), Point(4.0, 2.0), Point(4.0, 6.0)])
  == "M2.0 -4.0Q0.0 -2.0 2.0 -2.0Q4.0 -2.0 4.0 -4.0Q4.0 -6.0 2.0 -4.0Z"

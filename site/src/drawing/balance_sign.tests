import ../helpers { idea }
import ../rules/design { Design }
import ../rules/stance { mount }
import ./camera { Extent }
import ./posture { Posture }

fn slide_of(design: Design) -> Point {
  figure = Figure(mount(design))
  camera = Camera(Extent(figure))
  place(figure, camera) - camera.project(figure.balance)
}

test "a sign that's clear of the spine stays at the balance point" {
  expect slide_of(idea("Tree topper")) == Point(0.0, 0.0)
}

test "the sign is on its plumb line, in the room and off the backbones, at any moment of a move" (
  from: Design,
  to: Design,
  ms: u8,
) {
  beast = mount(to)
  moving = Figure.posed(beast, Posture(mount(from)).eased_toward(Posture(beast), F64(ms)))
  for figure in [moving, Figure(beast)] {
    camera = Camera(Extent(figure))
    sign = place(figure, camera)
    expect sign.x == camera.project(figure.balance).x and radius < sign.y < floor
    for drawn in figure.backbones {
      points = drawn.outline + [drawn.bone.center]
      expect points.all(point => (camera.project(point) - sign).length() > radius)
    }
  }
}

import ../helpers { idea }
import ../rules/design { Design }
import ../rules/stance { mount }
import ./camera { Extent }
import ./posture { Posture }

fn slide_of(design: Design) -> Point {
  figure = Figure(mount(design))
  camera = Camera(Extent(figure))
  place(figure, camera) - camera.project(figure.balance)
}

test "a sign that's clear of the spine stays at the balance point" {
  expect slide_of(idea("Tree topper")) == Point(0.0, 0.0)
}

fn expect_the_sign_in_sight(from: Design, to: Design, ms: u8) {
  beast = mount(to)
  moving = Figure.posed(beast, Posture(mount(from)).eased_toward(Posture(beast), F64(ms)))
  for figure in [moving, Figure(beast)] {
    camera = Camera(Extent(figure))
    sign = place(figure, camera)
    expect sign.x == camera.project(figure.balance).x and radius < sign.y < floor
    for drawn in figure.backbones {
      points = drawn.outline + [drawn.bone.center]
      expect points.all(point => (camera.project(point) - sign).length() > radius)
    }
  }
}

test "the sign is on its plumb line, in the room and off the backbones, at any moment of a move" (
  from: Design,
  to: Design,
  ms: u8,
) {
  expect_the_sign_in_sight(from, to, ms)
}

test "the sign stays above the floor when a move begins with the balance point on it" {
  small = Design {
    back_bones: 10,
    hip_bones: 3,
    rib_length: 40,
    tail_bones: 6,
    tail_bone_length: 6,
    front_leg_length: 50,
  }

  from = Design {
    ..small,
    skull: :domed,
    skull_length: 38,
    neck_bones: 4,
    back_bone_length: 11,
    hind_leg_length: 150,
  }

  to = Design {
    ..small,
    skull: :crested,
    skull_length: 75,
    neck_bones: 18,
    neck_bone_length: 18,
    back_bone_length: 30,
    hind_leg_length: 80,
  }

  expect_the_sign_in_sight(from, to, 0)
}

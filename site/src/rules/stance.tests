import ../helpers { long_tailed }

const long_neck = Design { neck_bones: 14, neck_bone_length: 40 }

test "a long neck brings a beast down on all fours, and a long tail lifts it again" {
  expect mount(Design {}).stance is :two_legs
  expect mount(long_neck).stance is :four_legs(fours) and fours.miss > 0 and fours.post is none
  expect mount(Design { ..long_neck, tail_bones: 50 }).stance is :two_legs
}

test "a beast leans no further than it has to" {
  expect mount(Design { tail_bones: 40 }).pose.tilt == 4.0
  expect 4.0 < mount(Design { skull: :horned }).pose.tilt < 28.0
}

// Its legs are 3 m long, so a step back is 450 mm.
test "a tail-heavy beast steps back, then curls its tail, and only then goes on all fours" {
  heavy = Design { tail_bone_length: 26, tail_tip: :mace }
  stepped = mount(Design { ..heavy, tail_bones: 36 })
  expect stepped.stance is :two_legs and stepped.pose.tail_lift == 0.0
  expect stepped.hind_feet.middle == -416

  curling = mount(Design { ..heavy, tail_bones: 37 })
  expect curling.stance is :two_legs and curling.pose.tail_lift == 7.0 / 12.0
  expect balance_in(curling.design, leaning(curling.design, -6)) < -450

  curled = mount(Design { ..heavy, tail_bones: 39 })
  expect curled.stance is :two_legs and curled.pose.tail_lift == 1.0
  expect curled.hind_feet.middle == -450

  expect mount(Design { ..heavy, tail_bones: 40 }).stance is :four_legs(fours) and fours.miss == -47
}

// Here a step forward is 750 mm.
test "a beast that rears right up, and misses by two millimeters, goes on all fours" {
  design = Design { neck_bone_length: 40 }
  expect balance_in(design, Pose { hip_height: 264.0, tilt: 28.0, neck_lift: 0.6 }) == 752
  expect mount(design).stance is :four_legs(fours) and fours.miss == 2
}

// Its legs are 3 m and 1.1 m long, and its hips are 2.77 m high.
test "a footing runs from the ball of one foot to the claws of the other" {
  beast = mount(long_neck)
  :four_legs(fours) = beast.stance else panic("it should be on all fours")
  expect (beast.hind_feet.heel(), beast.hind_feet.toe()) == (-526, 552)
  expect (fours.front_feet.heel(), fours.front_feet.toe()) == (2037 - 132, 2037 + 220)
}

test "front legs thicken when they're stood on" {
  expect mount(Design {}).front_legs.thickness == 34
  expect mount(long_neck).front_legs.thickness > 100
}

fn thigh_and_arm(beast: Mount) -> (Int, Int) {
  (beast.hind_legs.thickness, beast.front_legs.thickness)
}

test "a very long neck leaves the hind legs built for half the weight, with a post or without" {
  propped = mount(Design { neck_bones: 20, neck_bone_length: 60 })
  expect propped.stance is :four_legs(fours) and fours.post is not none
  expect propped.hind_legs.load == 0 and thigh_and_arm(propped) == (156, 221)

  unaided = mount(Design { neck_bones: 14, neck_bone_length: 60 })
  expect unaided.stance is :four_legs(fours) and fours.post is none
  expect thigh_and_arm(unaided) == (150, 206)
}

test "a very long tail leaves the front legs built for a quarter of the weight" {
  beast = mount(long_tailed)
  expect beast.stance is :four_legs(fours) and fours.post is not none
  expect beast.front_legs.load == 0 and thigh_and_arm(beast) == (228, 114)
}

test "a beast that would tip over its front feet gets a post under its neck" {
  beast = mount(Design { neck_bones: 20, neck_bone_length: 60, tail_bones: 6 })
  expect beast.stance is :four_legs(fours) and fours.post is some(x) and x > beast.balance
}

test "a beast that would tip backward gets a post under its tail" {
  beast = mount(Design { ..long_tailed, tail_tip: :mace })
  expect beast.stance is :four_legs(fours)
    and fours.miss < 0
    and fours.post is some(x)
    and x < beast.balance
}

test "every design can be mounted" (design: Design) {
  beast = mount(design)
  expect beast.grams > 0 and beast.pose.hip_height > 0.0
  if beast.stance is :four_legs(fours) { expect fours.front_feet.middle > beast.hind_feet.middle }
}

test "a tiny body that squats on huge legs keeps its front feet in front" {
  beast = mount(Design {
    skull_length: 30,
    back_bones: 9,
    back_bone_length: 10,
    hip_bones: 3,
    rib_length: 40,
    tail_bones: 60,
    tail_bone_length: 29,
    hind_leg_length: 346,
    front_leg_length: 50,
  })

  expect beast.stance is :four_legs(fours) and fours.front_feet.middle > beast.hind_feet.middle
}

test "hind toes that reach past the front ones hold a beast up without a post" {
  beast = mount(Design {
    skull: :horned,
    skull_length: 180,
    neck_bone_length: 8,
    back_bones: 10,
    back_bone_length: 10,
    hip_bones: 6,
    rib_length: 95,
    tail_bones: 8,
    tail_bone_length: 8,
    hind_leg_length: 400,
    front_leg_length: 50,
  })

  :four_legs(fours) = beast.stance else panic("it should be on all fours")
  expect fours.front_feet.toe() < beast.balance <= beast.hind_feet.toe()
  expect fours.post is none
}

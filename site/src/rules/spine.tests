const poses = [
  Pose { hip_height: 200.0 },
  Pose { hip_height: 70.0, tilt: 30.0, neck_lift: 1.0 },
  Pose { hip_height: 300.0, tilt: -25.0, tail_lift: 1.0 },
]

test "each backbone meets the next" (design: Design) {
  for pose in poses {
    spine = lay_out(design, pose)
    for i in 1..spine.size {
      expect (spine[i - 1].rear() - spine[i].front()).length() < 1e-6
    }
  }
}

test "the regions come in order, with bones of the lengths that were asked for" {
  design = Design {
    neck_bones: 4,
    neck_bone_length: 50,
    back_bones: 9,
    back_bone_length: 20,
    hip_bones: 3,
    tail_bones: 6,
    tail_bone_length: 7,
  }

  found = lay_out(design, poses[0])
    .map(bone => (bone.region, (bone.front() - bone.rear()).length().round()))
  expect found
    == List.filled(4, (Region.neck, 50.0))
      + List.filled(9, (Region.back, 20.0))
      + List.filled(3, (Region.hips, 20.0))
      + List.filled(6, (Region.tail, 7.0))
}

test "a long tail levels off above the floor" {
  spine = lay_out(Design { tail_bones: 60, tail_bone_length: 30, hind_leg_length: 80 }, poses[1])
  expect spine.all(bone => bone.rear().y > 10.0)
}

test "lifting the neck raises the head, and lifting the tail raises its tip" {
  (design, level) = (Design {}, poses[0])
  (head, tip) = (0, design.backbone_count() - 1)
  resting = lay_out(design, level)
  craning = lay_out(design, Pose { ..level, neck_lift: 1.0 })
  curling = lay_out(design, Pose { ..level, tail_lift: 1.0 })
  expect craning[head].center.y > resting[head].center.y + 30.0 and craning[tip] == resting[tip]
  expect curling[tip].center.y > resting[tip].center.y + 300.0 and curling[head] == resting[head]
}

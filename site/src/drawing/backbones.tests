import ../rules/spine { Pose, lay_out }

fn thickness_of(design: Design, index: Int) -> F64 {
  pose = Pose { hip_height: 250.0 }
  spine = lay_out(design, pose)
  thickness(spine[index], carried_by(index, spine[index].region, flesh.weigh(design, pose, spine)))
}

test "a heavy skull thickens the neck, and leaves the tail alone" {
  expect thickness_of(Design { skull: :horned }, 0) > thickness_of(Design {}, 0)
  expect thickness_of(Design { skull: :horned }, 50) == thickness_of(Design {}, 50)
}

test "a club thickens the tail, and leaves the neck alone" {
  expect thickness_of(Design { tail_tip: :club }, 50) > thickness_of(Design {}, 50)
  expect thickness_of(Design { tail_tip: :club }, 0) == thickness_of(Design {}, 0)
}

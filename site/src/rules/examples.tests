import ./stance { mount }

test "the examples stand as the real dinosaurs that they resemble did, and need no post" {
  bipeds = all.filter(it => mount(it.design).stance is :two_legs)
  expect bipeds.map(it => it.label) == ["Big hunter", "River fisher", "Little runner"]
  for example in all {
    if mount(example.design).stance is :four_legs(fours) { expect fours.post is none }
  }
}

test "only Three horns needs a least share, which thickens its thigh" {
  beasts = all.map(it => mount(it.design))
  expect beasts.map(it => it.hind_legs.thickness) == [193, 271, 150, 134, 109, 184, 129, 35]
  expect beasts.map(it => it.front_legs.thickness) == [34, 213, 87, 151, 77, 46, 97, 17]
  for i, beast in beasts {
    expect (beast.hind_legs.built_for > beast.hind_legs.load) == (all[i].label == "Three horns")
    expect beast.front_legs.built_for == beast.front_legs.load
  }
}

test "surprises come on two legs and on four" {
  bipeds = List.filled_by(100, seed => mount(surprise(seed))).count(it => it.stance is :two_legs)
  expect 25 < bipeds < 75
}

import ./stance { mount }

test "the examples stand as the real dinosaurs that they resemble did, and need no post" {
  bipeds = all.filter(it => mount(it.design).stance is :two_legs)
  expect bipeds.map(it => it.label) == ["Big hunter", "River fisher", "Little runner"]
  for example in all {
    if mount(example.design).stance is :four_legs(fours) { expect fours.prop is none }
  }
}

test "surprises come on two legs and on four" {
  bipeds = List.filled_by(100, seed => mount(surprise(seed))).count(it => it.stance is :two_legs)
  expect 25 < bipeds < 75
}

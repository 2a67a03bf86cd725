import ./balance { balance_of, weight_of }
import ./spine { lay_out }

fn lumps_of(design: Design, pose: Pose = Pose { hip_height: 250.0 }) -> List<Lump> {
  weigh(design, pose, lay_out(design, pose))
}

fn grams_in(design: Design, part: Part) -> Int {
  weight_of(lumps_of(design).filter(it => it.part == part))
}

test "a beast with a tyrannosaur's bones weighs about what one did" {
  expect 5_000_000 < weight_of(lumps_of(Design {})) < 9_000_000
}

test "a part's weight goes by the cube of its size" {
  expect grams_in(Design { skull: :horned, skull_length: 100 }, :skull) == 280_000
  expect grams_in(Design { skull: :horned, skull_length: 50 }, :skull) == 35_000
  expect grams_in(Design { tail_tip: :club, rib_length: 200 }, :tail_tip) == 255_150
  expect grams_in(Design {}, :tail_tip) == 0 and grams_in(Design {}, :armor) == 0
}

test "a heavier skull moves the balance forward, and a club moves it back" {
  plain = balance_of(lumps_of(Design {}))
  expect balance_of(lumps_of(Design { skull: :horned })) > plain
  expect balance_of(lumps_of(Design { tail_tip: :club })) < plain
}

test "armor and clubs always add weight" (design: Design) {
  bare = Design { ..design, armor: :bare, tail_tip: :plain }
  expect design == bare or weight_of(lumps_of(design)) > weight_of(lumps_of(bare))
}

test "posing a beast doesn't change its weight" (design: Design) {
  reared = Pose { hip_height: 90.0, tilt: 30.0, neck_lift: 1.0 }
  expect weight_of(lumps_of(design, pose: reared)) == weight_of(lumps_of(design))
}

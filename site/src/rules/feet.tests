const hind = Footing { middle: 0, behind: 100, ahead: 200 }

test "a footprint's reach is rounded to a millimeter for each meter of leg" {
  expect (hind_toe_reach, front_heel_reach, front_toe_reach) == (184, 120, 200)
}

test "a footprint includes its heel and its toe" {
  front = Footing { middle: 1000, behind: 50, ahead: 80 }
  expect [-101, -100, 0, 1, 200, 201].map(it => spot_of(it, hind, front).name)
    == ["behind", "back_of_hind", "back_of_hind", "front_of_hind", "front_of_hind", "between"]
  expect [949, 950, 1080, 1081].map(it => spot_of(it, hind, front).name)
    == ["between", "on_front", "on_front", "past"]
}

test "hind toes that reach past the front ones count first" {
  front = Footing { middle: 100, behind: 50, ahead: 80 }
  expect [100, 181, 200, 201].map(it => spot_of(it, hind, front).name)
    == ["front_of_hind", "front_of_hind", "front_of_hind", "past"]
}

test "hind toes that reach the middle of the front feet take the whole weight from there on" {
  front = Footing { middle: 100, behind: 50, ahead: 180 }
  expect [99, 100, 200, 201].map(it => load_on_front_feet(8000, it, hind, front))
    == [7920, 0, 0, 8000]
}

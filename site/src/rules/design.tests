test "a slider stops at its ends" (dial: Dial) {
  var design = Design {}
  design.set(dial, 9999)
  expect design.get(dial) == dial.high
  design.set(dial, -1)
  expect design.get(dial) == dial.low
}

test "the sliders can show every design" (design: Design, dial: Dial) {
  expect dial.low <= design.get(dial) <= dial.high
}

test "a saved design that no slider could make is refused" {
  expect json.try_decode<Design>(`{"neck_bones":20}`) == Design { neck_bones: 20 }
  expect json.try_decode<Design>(`{"neck_bones":21}`) is none
}

test "long ribs on short legs spread sideways" {
  expect Design { rib_length: 100 }.chest_depth() == 90.0
  expect Design { rib_length: 240, hind_leg_length: 100 }.chest_depth() == 62.0
}

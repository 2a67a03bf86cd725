fn lump(grams: Size, x: Int, y: Int = 0) -> Lump { Lump { part: :trunk, backbone: 0, grams, x, y } }

test "the balance point is nearer to the heavier lump" {
  lumps = [lump(3000, -100, y: 40), lump(1000, 700, y: 80)]
  expect weight_of(lumps) == 4000
  expect balance_of(lumps) == 100
  expect balance_height_of(lumps) == 50
}

test "the nearer feet carry more" {
  expect lever_share(8000, 350, 100, 1100) == 2000
  expect lever_share(8000, -50, 100, 1100) == 0
  expect lever_share(8000, 2000, 100, 1100) == 8000
}

test "four times the weight needs twice the thickness" {
  expect thickness_for(1_800_000, 1000) == 100
  expect thickness_for(1_800_001, 1000) == 101
  expect thickness_for(7_200_000, 1000) == 200
}

test "an arm that carries nothing still has bones" { expect thickness_for(0, 1600) == 50 }

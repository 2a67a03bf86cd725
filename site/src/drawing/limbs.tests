test "a leg reaches its place, whether it's nearly straight or crouched" (pair: Pair) {
  for height in [190.0, 120.0, 60.0] {
    leg = Leg { pair, socket: Point(10.0, height), length: 200.0, thickness: 10.0 }
    drawn = leg.bent(leg.standing_at(30.0))
    expect (drawn.ball - Point(30.0, 5.4)).length() < 1e-6
  }
}

test "knees point forward, and elbows point back" {
  hind = Leg { pair: :hind, socket: Point(0.0, 150.0), length: 200.0, thickness: 10.0 }
  front = Leg { ..hind, pair: :front }
  expect hind.bent(hind.standing_at(0.0)).knee.x > 20.0
  expect front.bent(front.standing_at(0.0)).knee.x < -20.0
}

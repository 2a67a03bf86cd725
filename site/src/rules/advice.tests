import ../helpers { idea }

fn offered(design: Design) -> List<Text> {
  match advise(mount(design)) {
    :works(changes) => changes.map(it => it.label(design))
    :closer(change) => ["closer", change.label(design)]
    :stuck => []
  }
}

test "Living tank gets three sliders, least first, and no swap" {
  expect offered(idea("Living tank")) == [
    "Length of each body bone: 20 → 11 cm",
    "Hind leg length: 130 → 300 cm",
    "Tail bones: 22 → 55",
  ]
}

test "Plate back gets a swap after its sliders" {
  expect offered(idea("Plate back")) == [
    "Tail bones: 26 → 30",
    "Length of each tail bone: 14 → 16 cm",
    "Length of each body bone: 17 → 15 cm",
    "Spiked tip → Giant club",
  ]
}

test "Three horns needs two changes" {
  expect offered(idea("Three horns")) == ["closer", "Hind leg length: 210 → 400 cm"]
  expect offered(Design { ..idea("Three horns"), hind_leg_length: 400 }) == [
    "Skull length: 180 → 160 cm",
    "Length of each body bone: 18 → 15 cm",
    "Rib length: 150 → 200 cm",
    "Plain tip → Giant club",
  ]
}

test "a tail-heavy beast is helped too, and may get fewer than three sliders" {
  expect offered(Design { tail_bones: 60, tail_bone_length: 30 })
    == ["Tail bones: 60 → 43", "Rib length: 150 → 80 cm", "Length of each tail bone: 30 → 21 cm"]
  expect offered(Design { ..idea("Little runner"), tail_bones: 60, tail_bone_length: 30 })
    == ["Tail bones: 60 → 16", "Length of each tail bone: 30 → 8 cm"]
}

test "the skull, ribs and legs go to multiples of 10 cm, wherever they start" {
  design = Design {
    ..idea("Little runner"),
    skull_length: 110,
    neck_bones: 20,
    hind_leg_length: 221,
  }

  expect offered(design) == [
    "Hind leg length: 221 → 230 cm",
    "Rib length: 42 → 50 cm",
    "Skull length: 110 → 100 cm",
    "Plain tip → Giant club",
  ]
}

test "of two sliders that each move by a third, the first on the page is offered" {
  expect mount(Design { ..idea("Trumpeter"), tail_bone_length: 20 }).stance is :two_legs
  expect offered(idea("Trumpeter")) == [
    "Length of each body bone: 15 → 11 cm",
    "Hind leg length: 250 → 320 cm",
    "Tail bones: 30 → 48",
    "Plain tip → Giant club",
  ]
}

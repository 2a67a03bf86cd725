import ../helpers { idea, long_tailed, long_tailed_runner, on_its_toes }

fn offered(design: Design) -> List<Text> {
  match advise(mount(design)) {
    :works(changes) => changes.map(it => it.label(design))
    :closer(change) => ["closer", change.label(design)]
    :stuck => []
  }
}

test "Living tank gets three sliders, least first, and no swap" {
  expect offered(idea("Living tank")) == [
    "Length of each body bone: 20 → 11 cm",
    "Hind leg length: 130 → 300 cm",
    "Tail bones: 22 → 55",
  ]
}

test "Plate back gets a swap after its sliders" {
  expect offered(idea("Plate back")) == [
    "Tail bones: 26 → 30",
    "Length of each tail bone: 14 → 16 cm",
    "Length of each body bone: 17 → 15 cm",
    "Spiked tip → Giant club",
  ]
}

test "Three horns needs two changes" {
  expect offered(idea("Three horns")) == ["closer", "Hind leg length: 210 → 400 cm"]
  expect offered(Design { ..idea("Three horns"), hind_leg_length: 400 }) == [
    "Skull length: 180 → 160 cm",
    "Length of each body bone: 18 → 15 cm",
    "Rib length: 150 → 200 cm",
    "Plain tip → Giant club",
  ]
}

test "a tail-heavy beast is helped too, and may get fewer than three sliders" {
  expect offered(long_tailed)
    == ["Tail bones: 60 → 43", "Rib length: 150 → 80 cm", "Length of each tail bone: 30 → 21 cm"]
  expect offered(long_tailed_runner)
    == ["Tail bones: 60 → 16", "Length of each tail bone: 30 → 8 cm"]
}

test "the skull, ribs and legs go to multiples of 10 cm, wherever they start" {
  expect offered(on_its_toes) == [
    "Hind leg length: 221 → 230 cm",
    "Rib length: 42 → 50 cm",
    "Skull length: 110 → 100 cm",
    "Plain tip → Giant club",
  ]
}

test "of two sliders that each move by a third, the first on the page is offered" {
  expect mount(Design { ..idea("Trumpeter"), tail_bone_length: 20 }).stance is :two_legs
  expect offered(idea("Trumpeter")) == [
    "Length of each body bone: 15 → 11 cm",
    "Hind leg length: 250 → 320 cm",
    "Tail bones: 30 → 48",
    "Plain tip → Giant club",
  ]
}

test "a swap that works by itself is offered, rather than a slider that only gets closer" {
  design = Design {
    skull: :domed,
    skull_length: 123,
    neck_bones: 4,
    neck_bone_length: 8,
    back_bones: 18,
    back_bone_length: 32,
    hip_bones: 3,
    rib_length: 240,
    tail_bones: 60,
    tail_bone_length: 11,
    hind_leg_length: 80,
    front_leg_length: 50,
  }

  expect offered(design) == ["Plain tip → Giant club"]
}

// Real beasts seldom tie, and none is known that no slider helps. So these trials are made up.
fn tried(dial: Dial, setting: Int, miss: Int, size: Int) -> Trial {
  Trial { change: :slide(dial, setting), miss, size }
}

test "a tie between offers goes to the lower setting, and to the first swap" {
  tail: List<Trial> = [7, 8, 12, 13].map(bones => tried(:tail_bones, bones, 0, (bones - 10).abs()))
  swaps = [
    Trial { change: :skull(:fisher), miss: 0, size: 9 },
    Trial { change: :skull(:domed), miss: 1, size: 1 },
    Trial { change: :armor(:studs), miss: 0, size: 5 },
    Trial { change: :tail_tip(:club), miss: 0, size: 5 },
  ]

  expect choose([tail], swaps, 40) == :works([:slide(:tail_bones, 8), :armor(:studs)])
}

test "the closest goes by its miss, then its share, the page's order and the lower setting" {
  neck: List<Trial> = [tried(:neck_bones, 4, 30, 9), tried(:neck_bones, 5, 31, 1)]
  tail: List<Trial> = [tried(:tail_bones, 8, 30, 2), tried(:tail_bones, 12, 30, 2)]
  ribs: List<Trial> = [tried(:rib_length, 40, 30, 2)]
  swaps = [Trial { change: :skull(:domed), miss: 1, size: 1 }]
  expect choose([neck, tail, ribs], swaps, 31) == :closer(:slide(:tail_bones, 8))
  expect choose([neck, tail, ribs], swaps, 30) == :stuck
}

// A slow model, from README.md's words. It has its own list of the sliders, its own shares and its
// own way to break each tie.
const sliders_by_drawer: List<Text> = [
  "Neck bones", "Length of each neck bone", "Tail bones", "Length of each tail bone",
  "Hind leg length", "Front leg length", "Back bones with ribs", "Hip bones",
  "Length of each body bone", "Rib length", "Skull length",
]

data Setting { dial: Dial, place: Int, value: Int, moved: Int, miss: Int }

fn plain_miss(design: Design) -> Int {
  :four_legs(fours) = mount(design).stance else return 0
  max(fours.miss, -fours.miss)
}

fn comes_first(a: Setting, b: Setting) -> Bool {
  (a.miss, a.moved * (b.dial.high - b.dial.low), a.place, a.value)
    < (b.miss, b.moved * (a.dial.high - a.dial.low), b.place, b.value)
}

fn plain_advice(design: Design) -> Advice {
  var settings = List<Setting>()
  for dial in Dial.all {
    place = sliders_by_drawer.find(dial.label) else panic("no such slider")
    is_coarse = ["Skull", "Rib", "Hind", "Front"].any(word => dial.label.starts_with(word))
    for value in dial.low..=dial.high {
      if is_coarse and not "{value}".ends_with("0") { continue }
      var changed = copy design
      changed.set(dial, value)
      moved = (value - design.get(dial)).abs()
      settings.push(Setting { dial, place, value, moved, miss: plain_miss(changed) })
    }
  }

  settings.sort_with(comes_first)
  var offers = List<Change>(), used = Set<Dial>()
  for setting in settings {
    if setting.miss > 0 or used.has(setting.dial) or used.size == 3 { continue }
    _ = used.add(setting.dial)
    offers.push(:slide(setting.dial, setting.value))
  }

  if plain_swap(design) is some(swap) { offers.push(swap) }
  if offers.size > 0 { return :works(offers) }
  best = settings[0]
  if best.miss >= plain_miss(design) { :stuck } else { :closer(:slide(best.dial, best.value)) }
}

fn plain_swap(design: Design) -> Change? {
  var swaps = List<(Change, Design)>()
  for skull in Skull.all { swaps.push((:skull(skull), Design { ..design, skull })) }
  for armor in Armor.all { swaps.push((:armor(armor), Design { ..design, armor })) }
  for tail_tip in TailTip.all {
    swaps.push((:tail_tip(tail_tip), Design { ..design, tail_tip }))
  }

  var best: Change? = none, least = Int.max_value()
  for (swap, changed) in swaps {
    grams = (mount(changed).grams - mount(design).grams).abs()
    if plain_miss(changed) == 0 and grams < least {
      best = swap
      least = grams
    }
  }

  best
}

test "the advice for any beast is the model's" (design: Design) {
  set_time_limit(2m)
  beast = mount(design)
  if beast.stance is :four_legs(_) { expect advise(beast) == plain_advice(design) }
}

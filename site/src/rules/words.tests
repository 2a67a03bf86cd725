import ../helpers { idea, long_tailed, squatter }
import ./design { Design }
import ./stance { mount }

test "figures are rounded to the nearest" {
  expect [420, 9949, 9950, 1_234_500].map(kilograms) == ["0.4 kg", "9.9 kg", "10 kg", "1,235 kg"]
  expect meters(1249.0) == "12.5 m" and thickness(203) == "20.3 cm thick"
  expect in_children(52_000) == "1 child" and in_children(53_000) == "2 children"
}

test "a name describes its beast" {
  expect species(mount(Design { skull: :horned, armor: :plates, tail_tip: :club }))
    == Species { name: "Placoceratops claviger", meaning: "plated horn-face that carries a club" }
  expect species(mount(Design { neck_bones: 20, neck_bone_length: 50 })).name
    == "Dolichovenator quadrupes"
}

fn name_of(design: Design) -> Text { species(mount(design)).name }

test "a name goes by the armor, the skull, the tail's tip and the stance" {
  expect ["Living tank", "River fisher", "Trumpeter", "Little runner"].map(it => name_of(idea(it)))
    == ["Nodotholus claviger", "Acanthosuchus bipes", "Megalophus quadrupes", "Microsuchus bipes"]
}

test "a bare beast is strange if it's neither little nor great, and long from a 4 m neck up" {
  big_headed = Design { ..idea("Little runner"), skull_length: 180 }
  expect kilograms(mount(big_headed).grams) == "621 kg"
  expect name_of(big_headed) == "Xenosuchus quadrupes"
  expect name_of(Design { neck_bones: 10, neck_bone_length: 39 }) == "Megavenator quadrupes"
  expect name_of(Design { neck_bones: 10, neck_bone_length: 40 }) == "Dolichovenator quadrupes"
}

test "the reason names the end that's too heavy" {
  nose_heavy = reason(mount(Design { neck_bones: 20, neck_bone_length: 60, tail_bones: 6 }))
  expect nose_heavy.contains("too far forward") and nose_heavy.contains("tip forward")
  tail_heavy = reason(mount(Design { ..long_tailed, tail_tip: :mace }))
  expect tail_heavy.contains("too far back") and tail_heavy.contains("tip backward")
  expect reason(mount(Design { skull: :horned })).contains("so it rears up")
}

test "the reason mentions a lean only if the beast has one" {
  heavy = Design { tail_bone_length: 26, tail_tip: :mace }
  expect reason(mount(Design { ..heavy, tail_bones: 37 })).contains("so it curls its tail up")
  expect reason(mount(Design { ..heavy, tail_bones: 36 }))
    .starts_with("Its balance point is right over")
}

// Raising a tail that droops first swings it backward, and rearing can swing a low one forward.
test "the reason names the heavy end, even when an unusual lean balances it" {
  front_heavy = Design {
    skull: :fisher,
    neck_bones: 11,
    neck_bone_length: 14,
    back_bones: 14,
    back_bone_length: 23,
    hip_bones: 4,
    rib_length: 172,
    tail_bones: 37,
    tail_bone_length: 22,
    hind_leg_length: 246,
    front_leg_length: 121,
  }

  expect reason(mount(front_heavy))
    .starts_with("It's a little front-heavy, so it curls its tail up")

  tail_heavy = Design {
    skull: :horned,
    armor: :studs,
    tail_tip: :spiked,
    skull_length: 33,
    neck_bone_length: 19,
    back_bones: 9,
    back_bone_length: 15,
    hip_bones: 4,
    rib_length: 133,
    tail_bones: 49,
    tail_bone_length: 25,
    hind_leg_length: 397,
    front_leg_length: 290,
  }

  expect reason(mount(tail_heavy)).starts_with("It's a little tail-heavy, so it rears up")
}

test "a backbone is named by its own region and rib pair, on both sides of each boundary" {
  expect [8, 9, 20, 21, 25, 26, 59, 60].map(index => backbone(Design {}, index) else "none") == [
    "Backbone 9 of 60 is in the neck.",
    "Backbone 10 of 60 is in the back, with rib pair 1.",
    "Backbone 21 of 60 is in the back, with rib pair 12.",
    "Backbone 22 of 60 is in the hips.",
    "Backbone 26 of 60 is in the hips.",
    "Backbone 27 of 60 is in the tail.",
    "Backbone 60 of 60 is in the tail.",
    "none",
  ]
}

// Few designs have their balance point on the hind feet, so each is tried with many tails.
test "the plaque asks for the middle of the hind feet just when four legs have the point on them" (
  design: Design,
) {
  set_time_limit(2m)
  for tail_bones in 6..=60 by 6 {
    beast = mount(Design { ..design, tail_bones })
    is_on_them = beast.hind_feet.heel() <= beast.balance <= beast.hind_feet.toe()
    expect reason(beast).contains("Two legs need it over the middle of the hind feet.")
      == (is_on_them and beast.stance is :four_legs(_))
  }
}

// A kilogram is enough to show on the plaque, however it's rounded.
test "feet that the label names carry at least a kilogram, on beasts that squat" (design: Design) {
  set_time_limit(2m)
  for tail_bones in 6..=60 by 9 {
    beast = mount(Design {
      ..squatter,
      skull: design.skull,
      skull_length: design.skull_length,
      neck_bones: design.neck_bones,
      hind_leg_length: design.hind_leg_length,
      tail_bones,
    })

    place = balance_place(beast)
    if place.ends_with("hind feet") { expect beast.hind_legs.load >= 1000 }
    if place.ends_with("front feet") { expect beast.front_legs.load >= 1000 }
  }
}

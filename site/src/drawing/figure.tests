import ../helpers { is_inside }
import ../rules/design { Dial }
import ../rules/feet { Footing }
import ../rules/parts { Armor, Skull, TailTip }
import ../rules/stance { lumps_of, mount }
import ./silhouette

fn is_on_the_floor(leg: DrawnLeg) -> Bool {
  0.0 < leg.ball.y <= 0.075 * leg.leg.length and leg.toe_angle == 0.0
}

// A beast stands on its toes, which are the first six bones of a leg. So what holds it up runs
// from the ball of its rearmost foot to the tip of its foremost claw.
fn expect_just_under(pair: LegPair, footing: Footing) {
  toes = [pair.near, pair.far].flat_map(leg => leg.bones()[..6].flat_map(bone => bone))
  claw = toes.map(point => point.x).max() else panic("it has no toes")
  expect from_mm(footing.heel()).is_near(min(pair.near.ball.x, pair.far.ball.x), 0.3)
  expect from_mm(footing.toe()).is_near(claw, 0.3)
  for leg in [pair.near, pair.far] {
    expect leg.bones()[..6].any(bone => bone.any(point => point.y.abs() < 2.0))
  }
}

fn is_in_the_core_of_a_bone(figure: Figure, point: Point) -> Bool {
  cores = figure.backbones.map(drawn => (drawn.bone.front(), drawn.bone.rear())) + [
    (figure.skull.base, figure.skull.offset(0.9, 0.0)),
    (figure.tail_tip.base, figure.tail_tip.offset(-0.6, 0.0)),
  ]
  cores.any(
    ((a, b)) => ((point - a).length() + (b - point).length()).is_near((b - a).length(), 1e-6)
  )
}

// Checks the bones as they're drawn, and not the numbers that they were drawn from.
fn expect_a_sound_figure(design: Design) {
  beast = mount(design)
  figure = Figure(beast)
  expect figure.extremes().all(point => point.y > 0.0)
  expect is_on_the_floor(figure.hind.near) and is_on_the_floor(figure.hind.far)
  expect figure.balance.x == from_mm(beast.balance)
  expect figure.hind.near.ball.x.is_near(F64(beast.hind_feet.middle) / 10.0, 1e-6)
  expect_just_under(figure.hind, beast.hind_feet)
  for arm in [figure.front.near, figure.front.far] {
    expect is_on_the_floor(arm) == (beast.stance is :four_legs(_))
  }

  if beast.stance is :four_legs(fours) {
    expect_just_under(figure.front, fours.front_feet)
    expect figure.front.near.ball.x < from_mm(fours.front_feet.middle) < figure.front.far.ball.x
    expect fours.front_feet.middle > beast.hind_feet.middle
    expect fours.front_feet.heel() > beast.hind_feet.heel()
    if fours.post is some(x) {
      expect figure.post_top() is some(top)
        and top.x == from_mm(x)
        and is_in_the_core_of_a_bone(figure, top)
    }
  } else {
    toe = figure.hind.near.ball.x + 0.17 * F64(design.hind_leg_length)
    expect figure.hind.far.ball.x < figure.balance.x < toe
  }
}

test "the feet that carry a beast are on the floor, and its body is above it" (design: Design) {
  expect_a_sound_figure(design)
}

// Each bit of `ends` says which end one slider is at.
fn at_the_ends(take design: Design, ends: Int) -> Design {
  for i, dial in Dial.all {
    design.set(dial, if (ends >> i) % 2 == 0 { dial.low } else { dial.high })
  }

  design
}

test "that holds with every slider at one end or the other" {
  set_time_limit(120s)
  for ends in 0..2.pow(Dial.all.size) {
    expect_a_sound_figure(at_the_ends(Design { tail_tip: :mace }, ends))
  }
}

// This is what the proofs leave open. `absurd_measure` panics at a kilometer, at a thousand tons,
// or at a slice that weighs nothing.
test "the most extreme beasts, whatever their parts, come nowhere near an absurd measure" {
  set_time_limit(120s)
  for ends in 0..2.pow(Dial.all.size) {
    // 97 is odd, so the 96 sets of parts don't fall in step with any slider.
    set = ends % 97
    parts = Design {
      skull: Skull.all[set % 6],
      armor: Armor.all[set / 6 % 4],
      tail_tip: TailTip.all[set / 24 % 4],
    }

    beast = mount(at_the_ends(parts, ends))
    for lump in lumps_of(beast.design, beast.pose) {
      expect lump.x.abs() < 30_000 and lump.y.abs() < 30_000 and lump.grams < 10_000_000
      if lump.part is :neck | :trunk | :tail { expect lump.grams >= 5 }
    }
  }
}

// A NaN here wouldn't panic. The browser would just leave the bone out.
test "every bone and all the flesh can be painted at any moment of a move" (
  from: Design,
  to: Design,
  ms: u8,
) {
  beast = mount(to)
  figure = Figure.posed(beast, Posture(mount(from)).eased_toward(Posture(beast), F64(ms)))
  var outlines = figure.pelvis + [figure.shoulder_blade] + silhouette.outlines(figure)
  for leg in figure.legs() { outlines.append(leg.bones()) }
  for drawn in figure.backbones {
    outlines.push(drawn.outline)
    if drawn.ribs is some(pair) { outlines.extend([pair.near.outline(), pair.far.outline()]) }
  }

  expect outlines.all(
    outline => outline.size >= 3 and outline.all(point => point.length() < 3000.0)
  )
}

test "a long, heavy tail on short legs doesn't scrape the floor" {
  low = Design { skull: :horned, hind_leg_length: 80 }
  expect_a_sound_figure(Design {
    ..low,
    skull_length: 30,
    neck_bones: 4,
    neck_bone_length: 8,
    back_bones: 9,
    back_bone_length: 15,
    hip_bones: 4,
    rib_length: 178,
    tail_bones: 39,
    tail_bone_length: 28,
    front_leg_length: 277,
  })

  expect_a_sound_figure(Design {
    ..low,
    armor: :spikes,
    skull_length: 86,
    neck_bones: 14,
    neck_bone_length: 10,
    back_bones: 10,
    rib_length: 46,
    tail_bones: 59,
    front_leg_length: 50,
  })
}

test "a new beast can be drawn in the last one's posture" (old_design: Design, design: Design) {
  figure = Figure.posed(mount(design), Posture(mount(old_design)))
  expect figure.extremes().all(point => point.x.is_finite() and point.y.is_finite())
  expect is_on_the_floor(figure.hind.near)
}

// The last bone is the upper one, and these two of its points face each other across the shaft.
fn shaft_width(leg: DrawnLeg) -> F64 {
  bone = leg.bones().reversed()[0]
  (bone[2] - bone[bone.size - 3]).length()
}

test "each leg is drawn as thick as it was built" (design: Design) {
  beast = mount(design)
  for drawn in Figure(beast).legs() {
    legs = if drawn.leg.pair == :hind { beast.hind_legs } else { beast.front_legs }
    expect shaft_width(drawn).is_near(F64(legs.thickness) / 10.0, 1e-6)
  }
}

test "no backbone covers the center of one that's painted before it" (design: Design) {
  bones = Figure(mount(design)).backbones
  for i, later in bones {
    ring = later.outline + [later.outline[0]]
    expect is_inside(later.bone.center, ring)
    expect not bones[..i].any(earlier => is_inside(earlier.bone.center, ring))
  }
}

import ../helpers { idea, long_tailed }
import ./design { Dial }
import ./stance { mount }
import ./words

fn listed(design: Design) -> List<Text> { SeeSaw(mount(design)).riders.map(it => it.description()) }

test "Big hunter is level" {
  expect SeeSaw(mount(idea("Big hunter"))).tilt == :level
  expect listed(idea("Big hunter")) == [
    "Skull 506 kg, 3.9 m ahead",
    "Neck 299 kg, 2.6 m ahead",
    "Body 3,019 kg, 0.5 m ahead",
    "Legs 1,538 kg, 0.5 m behind",
    "Tail 1,337 kg, 2.5 m behind",
  ]
}

test "Living tank tips forward, and its armor and its tip go by their names" {
  expect SeeSaw(mount(idea("Living tank"))).tilt == :forward
  expect listed(idea("Living tank")) == [
    "Skull 93 kg, 3.3 m ahead",
    "Neck 50 kg, 2.8 m ahead",
    "Body 2,246 kg, 0.9 m ahead",
    "Legs 199 kg, 0.4 m ahead",
    "Studs 281 kg, over the pivot",
    "Tail 206 kg, 1.5 m behind",
    "Club 108 kg, 3.6 m behind",
  ]
}

test "a huge tail tips it backward, against all the other parts" {
  see_saw = SeeSaw(mount(long_tailed))
  expect see_saw.tilt == :backward
  expect see_saw.riders[4].description() == "Tail 3,934 kg, 4.4 m behind"
  expect see_saw.riders.map(it => it.side().name) == ["ahead", "ahead", "ahead", "ahead", "behind"]
}

test "a miss of two millimeters is enough to tip it" {
  expect SeeSaw(mount(Design { neck_bone_length: 40 })).tilt == :forward
}

test "a distance rounds the same way on both sides of the pivot" {
  neck = Rider { part: :neck, name: "Neck", grams: 5000, kilograms: 5, ahead: 0 }
  expect [-1049, -50, -49, 49, 50, 9950].map(ahead => Rider { ..neck, ahead }.description()) == [
    "Neck 5 kg, 1.0 m behind",
    "Neck 5 kg, 0.1 m behind",
    "Neck 5 kg, over the pivot",
    "Neck 5 kg, over the pivot",
    "Neck 5 kg, 0.1 m ahead",
    "Neck 5 kg, 10.0 m ahead",
  ]
}

fn expect_a_true_see_saw(design: Design) {
  beast = mount(design)
  see_saw = SeeSaw(beast)
  riders = see_saw.riders
  names: List<Text> = [
    "Skull",
    "Neck",
    "Body",
    "Legs",
    design.armor.label,
    "Tail",
    design.tail_tip.label,
  ]
  expect riders.map(it => it.name) == names.filter(it => it != "Bare back" and it != "Plain tip")

  // The body's remainder hides nothing but the others' rounding.
  expect riders.sum(it => it.grams) == beast.grams
  expect riders.all(it => it.kilograms > 0 and (1000 * it.kilograms - it.grams).abs() <= 3500)
  expect words.kilograms(beast.grams) == "{riders.sum(it => it.kilograms).with_commas()} kg"

  // Together, the parts balance as far from the pivot as the plaque says, to a millimeter.
  miss = if beast.stance is :four_legs(fours) { fours.miss } else { 0 }
  expect (riders.sum(it => it.grams * it.ahead) - miss * beast.grams).abs() < beast.grams
  reason = words.reason(beast)
  expect reason.contains("too far forward") == (see_saw.tilt == :forward)
  expect reason.contains("too far back") == (see_saw.tilt == :backward)
}

test "any beast's see-saw has all its parts, and agrees with its plaque" (design: Design) {
  expect_a_true_see_saw(design)
}

test "so does that of the lightest beast, and the heaviest" {
  var design = each(
    Design { skull: :fisher },
    Design { skull: :fisher, armor: :spikes, tail_tip: :spiked },
    Design { skull: :horned, armor: :studs, tail_tip: :mace },
  )

  end = each(0, 9999)
  for dial in Dial.all { design.set(dial, end) }
  expect_a_true_see_saw(design)
}

// Beasts to start from.
import random
import ./design { Design, Dial }
import ./parts { Armor, Skull, TailTip }

pub data Example { key label: Text, design: Design }

pub const all: List<Example> = [
  Example { label: "Big hunter", design: Design {} },
  Example { label: "Tree topper", design: tree_topper },
  Example { label: "Plate back", design: plate_back },
  Example { label: "Three horns", design: three_horns },
  Example { label: "Living tank", design: living_tank },
  Example { label: "River fisher", design: river_fisher },
  Example { label: "Trumpeter", design: trumpeter },
  Example { label: "Little runner", design: little_runner },
]

// Sliders that are each set at random mostly give a beast that can't stand, so this starts from an
// example, and stretches or shrinks each measure a little.
pub fn surprise(seed: Int) -> Design {
  var dice = random.new(seed)
  var design = Design {
    ..all[dice.below(all.size)].design,
    skull: Skull.all[dice.below(Skull.all.size)],
    armor: Armor.all[dice.below(Armor.all.size)],
    tail_tip: TailTip.all[dice.below(TailTip.all.size)],
  }

  for dial in Dial.all {
    design.set(dial, design.get(dial) * (75 + dice.below(60)) / 100)
  }

  design
}

const tree_topper = Design {
  skull: :grazer,
  skull_length: 90,
  neck_bones: 14,
  neck_bone_length: 52,
  back_bones: 12,
  back_bone_length: 28,
  hip_bones: 5,
  rib_length: 220,
  tail_bones: 36,
  tail_bone_length: 20,
  hind_leg_length: 330,
  front_leg_length: 380,
}

const plate_back = Design {
  skull: :grazer,
  armor: :plates,
  tail_tip: :spiked,
  skull_length: 60,
  neck_bones: 10,
  neck_bone_length: 15,
  back_bones: 16,
  back_bone_length: 17,
  hip_bones: 4,
  rib_length: 140,
  tail_bones: 26,
  tail_bone_length: 14,
  hind_leg_length: 220,
  front_leg_length: 120,
}

const three_horns = Design {
  skull: :horned,
  skull_length: 180,
  neck_bones: 7,
  neck_bone_length: 13,
  back_bones: 13,
  back_bone_length: 18,
  hip_bones: 6,
  rib_length: 150,
  tail_bones: 24,
  tail_bone_length: 12,
  hind_leg_length: 210,
  front_leg_length: 135,
}

const living_tank = Design {
  skull: :domed,
  armor: :studs,
  tail_tip: :club,
  skull_length: 75,
  neck_bones: 7,
  neck_bone_length: 12,
  back_bones: 14,
  back_bone_length: 20,
  hip_bones: 5,
  rib_length: 150,
  tail_bones: 22,
  tail_bone_length: 12,
  hind_leg_length: 130,
  front_leg_length: 90,
}

const river_fisher = Design {
  skull: :fisher,
  armor: :spikes,
  skull_length: 160,
  neck_bones: 11,
  neck_bone_length: 21,
  back_bones: 14,
  back_bone_length: 19,
  hip_bones: 5,
  rib_length: 130,
  tail_bones: 44,
  tail_bone_length: 17,
  hind_leg_length: 240,
  front_leg_length: 150,
}

const trumpeter = Design {
  skull: :crested,
  skull_length: 110,
  neck_bones: 13,
  neck_bone_length: 13,
  back_bones: 16,
  back_bone_length: 15,
  hip_bones: 6,
  rib_length: 130,
  tail_bones: 30,
  tail_bone_length: 12,
  hind_leg_length: 250,
  front_leg_length: 165,
}

const little_runner = Design {
  skull: :fisher,
  skull_length: 40,
  neck_bones: 8,
  neck_bone_length: 8,
  back_bones: 9,
  back_bone_length: 10,
  hip_bones: 3,
  rib_length: 42,
  tail_bones: 24,
  tail_bone_length: 9,
  hind_leg_length: 115,
  front_leg_length: 55,
}

// What the child has asked for. Everything else on the page is worked out from a Design.
import json { Json }
import ./parts { Armor, Skull, TailTip }

must not panic

// Lengths are in centimeters. The defaults are the first beast that a visitor sees.
pub data Design {
  skull: Skull = :hunter,
  armor: Armor = :bare,
  tail_tip: TailTip = :plain,
  skull_length: Int where 30 <= it <= 180 = 150,
  neck_bones: Int where 4 <= it <= 20 = 9,
  neck_bone_length: Int where 8 <= it <= 60 = 17,
  back_bones: Int where 9 <= it <= 18 = 12,
  back_bone_length: Int where 10 <= it <= 32 = 18,
  hip_bones: Int where 3 <= it <= 6 = 5,
  rib_length: Int where 40 <= it <= 240 = 150,
  tail_bones: Int where 6 <= it <= 60 = 34,
  tail_bone_length: Int where 6 <= it <= 30 = 18,
  hind_leg_length: Int where 80 <= it <= 400 = 300,
  front_leg_length: Int where 50 <= it <= 400 = 110,
}

pub Design is Json

// There's a slider for each of these.
pub table Dial     | label: Str                 | low: Int | high: Int | is_length: Bool {
  skull_length     | "Skull length"             | 30       | 180       | true
  neck_bones       | "Neck bones"               | 4        | 20        | false
  neck_bone_length | "Length of each neck bone" | 8        | 60        | true
  back_bones       | "Back bones with ribs"     | 9        | 18        | false
  back_bone_length | "Length of each body bone" | 10       | 32        | true
  hip_bones        | "Hip bones"                | 3        | 6         | false
  rib_length       | "Rib length"               | 40       | 240       | true
  tail_bones       | "Tail bones"               | 6        | 60        | false
  tail_bone_length | "Length of each tail bone" | 6        | 30        | true
  hind_leg_length  | "Hind leg length"          | 80       | 400       | true
  front_leg_length | "Front leg length"         | 50       | 400       | true
}

// The stretches of the spine, from the head to the tail.
pub table Region | label: Str {
  neck           | "Neck"
  back           | "Back"
  hips           | "Hips"
  tail           | "Tail"
}

pub fn Design.get(self, dial: Dial) -> Int {
  match dial {
    :skull_length => @skull_length
    :neck_bones => @neck_bones
    :neck_bone_length => @neck_bone_length
    :back_bones => @back_bones
    :back_bone_length => @back_bone_length
    :hip_bones => @hip_bones
    :rib_length => @rib_length
    :tail_bones => @tail_bones
    :tail_bone_length => @tail_bone_length
    :hind_leg_length => @hind_leg_length
    :front_leg_length => @front_leg_length
  }
}

// A number that's past an end of the slider is taken as that end.
pub fn Design.set(edit self, dial: Dial, wanted: Int) {
  claim @get(dial) == wanted.clamp(dial.low, dial.high)
  claim every other: Dial { other == dial or @get(other) == old @get(other) }
  claim @skull == old @skull and @armor == old @armor and @tail_tip == old @tail_tip

  value = wanted.clamp(dial.low, dial.high)
  match dial {
    :skull_length => @skull_length = value
    :neck_bones => @neck_bones = value
    :neck_bone_length => @neck_bone_length = value
    :back_bones => @back_bones = value
    :back_bone_length => @back_bone_length = value
    :hip_bones => @hip_bones = value
    :rib_length => @rib_length = value
    :tail_bones => @tail_bones = value
    :tail_bone_length => @tail_bone_length = value
    :hind_leg_length => @hind_leg_length = value
    :front_leg_length => @front_leg_length = value
  }
}

pub fn Design.bones_in(self, region: Region) -> Size {
  match region {
    :neck => @neck_bones
    :back => @back_bones
    :hips => @hip_bones
    :tail => @tail_bones
  }
}

pub fn Design.bone_length(self, region: Region) -> Int {
  match region {
    :neck => @neck_bone_length
    :back | :hips => @back_bone_length
    :tail => @tail_bone_length
  }
}

pub fn Design.length_of(self, region: Region) -> F64 {
  F64(@bones_in(region) * @bone_length(region))
}

pub fn Design.backbone_count(self) -> Int { @neck_bones + @back_bones + @hip_bones + @tail_bones }

// How far the ribs hang below the spine. If they're too long for the legs or the back, they spread
// sideways instead, as an ankylosaur's do.
pub fn Design.chest_depth(self) -> F64 {
  min(0.9 * F64(@rib_length), min(0.62 * F64(@hind_leg_length), 0.75 * @length_of(:back)))
}

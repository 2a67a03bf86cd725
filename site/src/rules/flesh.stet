// Estimates the flesh as paleontologists do, by putting an oval slice of it around each backbone.
import ./balance { Lump, Part, most_lumps, weight_of }
import ./design { Design, Region }
import ./fittings { Fitting, skull_center, tail_tip_center }
import ./point { Point, absurd_measure, heading, mix, to_mm }
import ./spine { Backbone, Pose, hip_socket, is_spine_of, shoulder_socket }

// An oval fills this much of the box around it.
const quarter_pi = 0.7853981633974483

// Grams in a cubic centimeter. A neck and a chest are lighter than water, since they hold air sacs.
table density(region: Region) -> F64 {
  :neck          => 0.65
  :back          => 0.8
  :hips or :tail => 1.0
}

table part_of(region: Region) -> Part {
  :neck          => :neck
  :back or :hips => :trunk
  :tail          => :tail
}

// How deep the body is at this backbone, from its top to its underside.
pub fn depth_at(design: Design, bone: Backbone) -> F64 {
  chest = 1.25 * design.chest_depth()
  match bone.region {
    :neck => mix(0.4 * F64(design.skull_length), 0.68 * chest, bone.along.pow(2.0))
    :back => chest * (0.7 + 0.3 * heading(bone.along * 150.0).y)
    :hips => chest * mix(0.85, 0.68, bone.along)
    :tail => chest * mix(0.04, 0.7, (1.0 - bone.along).pow(1.1))
  }
}

// The body's width as a share of its depth. Ribs that spread sideways make it wider.
fn broadness(design: Design, region: Region) -> F64 {
  spread = 0.9 * F64(design.rib_length) / design.chest_depth()
  if part_of(region) == :trunk { 0.68 * spread } else { 0.6 }
}

// How thick the flesh is at the top of a leg of this length.
pub fn haunch(design: Design, leg_length: Int) -> F64 {
  min(0.14 * F64(leg_length) + 0.4 * design.chest_depth(), 0.36 * F64(leg_length))
}

// The first lumps are a slice of flesh for each of these backbones.
spec fn has_slices(lumps: [Lump], spine: [Backbone]) -> Bool {
  spine.size <= lumps.size
    and every i, bone in spine { lumps[i].part == part_of(bone.region) and lumps[i].grams > 0 }
}

pub fn weigh(design: Design, pose: Pose, spine: [Backbone]) -> List<Lump> {
  proved require is_spine_of(design, spine)
  claim never panics except [absurd_measure]
  claim result.size <= most_lumps and weight_of(result) >= spine.size
  claim any piece in result { piece.part == :neck and piece.grams > 0 }
  claim any piece in result { piece.part == :trunk and piece.grams > 0 }
  claim any piece in result { piece.part == :tail and piece.grams > 0 }

  var lumps = List<Lump>()
  for i, bone in spine {
    invariant lumps.size == i and has_slices(lumps, spine[..i]) and weight_of(lumps) >= i

    lumps.push(slice(design, bone, i))
  }

  skull = fittings.skull(design, spine)
  lumps.push(fitted(:skull, skull, design.skull.heft, skull_center(skull)))
  tip = fittings.tail_tip(design, spine)
  lumps.push(fitted(:tail_tip, tip, design.tail_tip.heft, tail_tip_center(tip)))
  for piece in fittings.armor(design, spine) {
    invariant has_slices(lumps, spine) and weight_of(lumps) >= spine.size

    lumps.push(fitted(:armor, piece, design.armor.heft, piece.offset(0.0, 0.5)))
  }

  shoulder = shoulder_socket(design, pose, spine)
  lumps.push(legs(design, design.front_leg_length, shoulder, design.neck_bones))
  first_hip_bone = design.neck_bones + design.back_bones
  lumps.push(legs(design, design.hind_leg_length, hip_socket(pose), first_hip_bone))
  prove lumps[0].part == :neck and lumps[0].grams > 0
  prove lumps[design.neck_bones].part == :trunk and lumps[design.neck_bones].grams > 0
  prove lumps[spine.size - 1].part == :tail and lumps[spine.size - 1].grams > 0
  lumps
}

// The backbone runs a quarter of the way down its slice.
fn slice(design: Design, bone: Backbone, index: Int) -> Lump {
  claim result.part == part_of(bone.region) and result.grams > 0

  depth = depth_at(design, bone)
  volume = quarter_pi * depth * depth * broadness(design, bone.region) * bone.length
  center = bone.offset(0.0, -depth / 4.0)
  piece = lump(part_of(bone.region), index, volume * density(bone.region), center)
  if piece.grams == 0 { absurd_measure() }
  piece
}

fn fitted(part: Part, fitting: Fitting, heft: F64, center: Point) -> Lump {
  lump(part, fitting.backbone, 1000.0 * heft * (fitting.size / 100.0).pow(3.0), center)
}

// Each of the two legs is a cone. Most of a cone is at its thick end, so it's weighed at the
// socket.
fn legs(design: Design, length: Int, socket: Point, backbone: Int) -> Lump {
  cone = quarter_pi * haunch(design, length).pow(2.0) * F64(length) / 3.0
  lump(:limbs, backbone, 2.0 * cone, socket)
}

fn lump(part: Part, backbone: Int, grams: F64, center: Point) -> Lump {
  whole = grams.round().to_int(low: 0, high: 1_000_000_000) else absurd_measure()
  Lump { part, backbone, grams: whole, x: to_mm(center.x), y: to_mm(center.y) }
}

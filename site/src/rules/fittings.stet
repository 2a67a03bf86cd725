// Fixes the skull, the armor and the tail's tip to the spine. The scales and the drawing both start
// from these, so what's weighed is what's seen.
import ./design { Design }
import ./point { Point, heading }
import ./spine { Backbone, is_spine_of }

// `size` is its length in centimeters, and `backbone` is the index of the bone that holds it.
pub data Fitting { backbone: Int, base: Point, angle: F64, size: F64 }

// A place on the fitting, in shares of its size.
pub fn Fitting.offset(self, ahead: F64, above: F64) -> Point {
  @base + Point(ahead, above).turned(@angle) * @size
}

// A skull that's near the floor looks up, to keep its chin clear.
pub fn skull(design: Design, spine: [Backbone]) -> Fitting {
  require spine.size > 0

  base = spine[0].front()
  size = F64(design.skull_length)
  chin_up = 30.0 - Point(size, base.y).angle()
  Fitting { backbone: 0, base, angle: max(-6.0, chin_up), size }
}

pub fn tail_tip(design: Design, spine: [Backbone]) -> Fitting {
  require spine.size > 0

  last = spine.size - 1
  size = design.tail_tip.size * F64(design.rib_length)
  Fitting { backbone: last, base: spine[last].rear(), angle: spine[last].angle, size }
}

// The skull and the tail's tip are weighed at these places, so a post under either aims there.
pub fn skull_center(fitting: Fitting) -> Point { fitting.offset(0.4, 0.0) }

pub fn tail_tip_center(fitting: Fitting) -> Point { fitting.offset(-0.3, 0.0) }

// A row that runs from the shoulders to two thirds of the way down the tail, tallest in its middle.
pub fn armor(design: Design, spine: [Backbone]) -> List<Fitting> {
  proved require is_spine_of(design, spine)
  claim never panics
  claim result.size <= 40

  if design.armor == :bare { return [] }

  tallest = design.armor.height * F64(design.rib_length)
  span = design.length_of(:back) + design.length_of(:hips) + design.length_of(:tail) * 2.0 / 3.0
  count = (span / (tallest * design.armor.spacing)).to_int_clamped(2, 40)
  prove design.length_of(:neck) + span <= F64(length_of_first(design, spine.size)) - 2.0
  var pieces = List<Fitting>()
  for i in 0..count {
    share = (F64(i) + 0.5) / F64(count)
    size = tallest * (0.4 + 0.6 * heading(share * 180.0).y)
    prove 0.0 <= share <= 1.0
    pieces.push(along_spine(design, spine, design.length_of(:neck) + span * share, size))
  }

  pieces
}

// The length of the spine's first few bones, in centimeters.
fn length_of_first(design: Design, count: Size) -> Int {
  claim 0 <= result <= 4000

  neck = min(count, design.neck_bones)
  body = min(count - neck, design.back_bones + design.hip_bones)
  tail = min(count - neck - body, design.tail_bones)
  neck * design.neck_bone_length + body * design.back_bone_length + tail * design.tail_bone_length
}

fn along_spine(design: Design, spine: [Backbone], distance: F64, size: F64) -> Fitting {
  proved require is_spine_of(design, spine)
  proved require 0.0 <= distance <= F64(length_of_first(design, spine.size)) - 1.0
  claim never panics

  var left = distance
  for backbone, bone in spine {
    invariant 0.0
      <= left
      <= distance - F64(length_of_first(design, backbone)) + F64(backbone) * 1e-6

    prove length_of_first(design, backbone + 1)
      == length_of_first(design, backbone) + design.bone_length(bone.region)
    if left <= bone.length {
      return Fitting {
        backbone,
        base: bone.offset(bone.length / 2.0 - left, 0.0),
        angle: bone.angle,
        size,
      }
    }

    left -= bone.length
  }

  panic("the armor runs past the end of the tail")
}

// Gives each backbone its shape, and its ribs if it has any.
import ../rules/balance { Lump, most_lumps, weight_of }
import ../rules/design { Design, Region }
import ../rules/flesh
import ../rules/point { Point, heading, mix }
import ../rules/spine { Backbone }
import ./outline { Outline, ribbon }

// A rib runs from its root, past `bend` and `belly`, to its tip.
pub data Rib { root: Point, bend: Point, belly: Point, tip: Point, width: F64 }

pub data RibPair { near: Rib, far: Rib }

// Ribs are kept nowhere else, so a pair can't be without its backbone, or have two.
pub data DrawnBackbone { bone: Backbone, outline: Outline, ribs: RibPair? }

pub spec fn has_the_right_ribs(drawn: DrawnBackbone) -> Bool {
  match drawn.ribs {
    some(pair) => drawn.bone.region == :back
      and identical(pair.near.root, drawn.bone.center)
      and identical(pair.far.root, drawn.bone.center)
    none => drawn.bone.region != :back
  }
}

pub fn draw(design: Design, spine: [Backbone], lumps: [Lump]) -> List<DrawnBackbone> {
  require lumps.size <= most_lumps
  claim result.size == spine.size
  claim identical(result.map(drawn => drawn.bone), spine)
  claim every region: Region {
    result.count(drawn => drawn.bone.region == region) == spine.count(bone => bone.region == region)
  }

  claim every drawn in result { has_the_right_ribs(drawn) }

  var drawings = List<DrawnBackbone>()
  for i, bone in spine {
    depth = flesh.depth_at(design, bone)
    drawings.push(DrawnBackbone {
      bone,
      outline: shape(bone, thickness(bone, carried_by(i, bone.region, lumps)), depth),
      ribs: if bone.region == :back { rib_pair(bone, depth) } else { none },
    })
  }

  drawings
}

// The tip of its blade, whichever way the bone slopes.
pub fn DrawnBackbone.crest(self) -> Point {
  @outline.max_by(point => point.turned(-@bone.angle).y) else panic("a backbone has no outline")
}

pub fn Rib.outline(self) -> Outline {
  ribbon([(@root, 1.3 * @width), (@bend, 1.2 * @width), (@belly, @width), (@tip, 0.25 * @width)])
}

// The spine is a beam that sticks out both ways from the hips, so each bone holds up all that's
// beyond it.
fn carried_by(index: Int, region: Region, lumps: [Lump]) -> Int {
  require lumps.size <= most_lumps

  weight_of(lumps.filter(lump => {
    lump.part != :limbs
      and (if region == :tail { lump.backbone >= index } else { lump.backbone <= index })
  }))
}

// A beam's strength goes by the cube of its thickness. Neck bones are hollow, so they're wider.
fn thickness(bone: Backbone, grams: Int) -> F64 {
  hollowness = if bone.region == :neck { 1.25 } else { 1.0 }
  max(0.19 * hollowness * F64(grams).cbrt(), bone.length / 4.0)
}

// A spool, with a blade on top for the muscles. A tail bone has a second blade below.
fn shape(bone: Backbone, across: F64, depth: F64) -> Outline {
  (end, radius) = (0.46 * bone.length, across / 2.0)
  blade = min(0.75 * end, 1.1 * radius)
  top = radius + blade_height(bone, radius, depth)
  sweep = if bone.region is :back | :hips { 0.08 * top } else { 0.35 * top }
  keel = if bone.region == :tail {
    radius + 0.3 * depth * min(0.4 + 5.0 * bone.along, 1.0)
  } else {
    0.55 * radius
  }

  trail = if bone.region == :tail { 0.45 * keel } else { 0.0 }
  corners = [
    (end, radius), (1.1 * end, 0.0), (end, -radius), (end, -radius),
    (0.5 * blade, -0.65 * radius), (0.3 * blade - trail, -keel), (-0.3 * blade - trail, -keel),
    (-0.5 * blade, -0.65 * radius),
    (-end, -radius), (-end, -radius), (-1.1 * end, 0.0), (-end, radius), (-end, radius),
    (-0.55 * blade, 0.7 * radius), (-blade - sweep, top), (blade - sweep, top),
    (0.55 * blade, 0.7 * radius), (end, radius),
  ]
  corners.map(((ahead, above)) => bone.offset(ahead, above))
}

fn blade_height(bone: Backbone, radius: F64, depth: F64) -> F64 {
  if bone.region == :neck {
    radius * mix(0.7, 1.5, bone.along)
  } else {
    0.4 * radius + 0.12 * depth
  }
}

// Toward the hips, the ribs get shorter to make room for the knees.
fn rib_pair(bone: Backbone, depth: F64) -> RibPair {
  drop = 0.76 * depth * (1.0 - 0.55 * bone.along.pow(3.0))
  RibPair { near: rib(bone, drop, 0.22), far: rib(bone, 0.93 * drop, 0.07) }
}

fn rib(bone: Backbone, drop: F64, bow: F64) -> Rib {
  // The back's arch would bunch the tips together, so the ribs fan out against it.
  angle = bone.angle + mix(18.0, -10.0, bone.along)
  Rib {
    root: bone.center,
    bend: bone.center + Point(-0.8 * bow, -0.25).turned(angle) * drop,
    belly: bone.center + Point(-bow, -0.68).turned(angle) * drop,
    tip: bone.center + Point(-0.35 * bow, -1.0).turned(angle) * drop,
    width: min(0.4 * bone.length, 1.5 + 0.045 * drop),
  }
}

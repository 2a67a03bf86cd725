// Lays the backbones end to end.
import ./design { Design, Region }
import ./point { Point, heading, mix }

// How the body is held. `tilt` raises the front of the back, in degrees. `neck_lift` and
// `tail_lift` are 0 at rest, and 1 when that end is raised as far as it goes.
pub data Pose { hip_height: F64 = 0.0, tilt: F64 = 0.0, neck_lift: F64 = 0.0, tail_lift: F64 = 0.0 }
pub Pose is vector

// `along` says where it is in its region, from 0 at the head's end to 1 at the tail's. `angle`
// points toward the head.
pub data Backbone { region: Region, along: F64, center: Point, angle: F64, length: F64 }

pub fn Backbone.front(self) -> Point { @offset(@length / 2.0, 0.0) }

pub fn Backbone.rear(self) -> Point { @offset(-@length / 2.0, 0.0) }

// A place that's measured along and across the bone itself.
pub fn Backbone.offset(self, ahead: F64, above: F64) -> Point {
  @center + Point(ahead, above).turned(@angle)
}

pub spec fn region_at(design: Design, index: Int) -> Region {
  if index < design.neck_bones { return :neck }
  if index < design.neck_bones + design.back_bones { return :back }
  if index < design.neck_bones + design.back_bones + design.hip_bones { return :hips }
  :tail
}

// Each bone is in the region that the sliders put it in, and is as long as they say.
pub spec fn is_spine_of(design: Design, spine: [Backbone]) -> Bool {
  spine.size == design.neck_bones + design.back_bones + design.hip_bones + design.tail_bones
    and every i, bone in spine {
      bone.region == region_at(design, i)
        and identical(bone.length, F64(design.bone_length(bone.region)))
    }
}

// Returns the backbones in order, from the skull to the tip of the tail.
pub fn lay_out(design: Design, pose: Pose) -> List<Backbone> {
  claim never panics
  claim is_spine_of(design, result)
  claim result.size == design.backbone_count()
  claim every region: Region {
    result.count(bone => bone.region == region) == design.bones_in(region)
  }

  rump = hip_socket(pose)
    + Point(-design.length_of(:hips) / 2.0, 0.2 * design.chest_depth()).turned(pose.tilt)
  hips = chain(design, pose, :hips, rump)
  back = chain(design, pose, :back, hips[0].front())
  neck = chain(design, pose, :neck, back[0].front())
  neck + back + hips + tail(design, pose, rump)
}

pub fn hip_socket(pose: Pose) -> Point { Point(0.0, pose.hip_height) }

// Short front legs are set low on the chest, so that they still hold it off the floor.
pub fn shoulder_socket(design: Design, pose: Pose, spine: [Backbone]) -> Point {
  require design.neck_bones < spine.size

  depth = design.chest_depth()
  drop = max(0.6 * depth, 1.05 * depth - 0.3 * F64(design.front_leg_length))
  spine[design.neck_bones].center + Point(0.0, -drop).turned(pose.tilt)
}

// Builds a region forward from its rear end.
fn chain(design: Design, pose: Pose, region: Region, rear: Point) -> List<Backbone> {
  claim result.size == design.bones_in(region)
  claim every bone in result { bone.region == region }
  claim every other: Region {
    result.count(bone => bone.region == other) == if other == region { result.size } else { 0 }
  }

  claim every bone in result { identical(bone.length, F64(design.bone_length(region))) }

  count = design.bones_in(region)
  length = F64(design.bone_length(region))
  var bones = List<Backbone>(), joint = rear
  for i in 0..count {
    along = 1.0 - (F64(i) + 0.5) / F64(count)
    angle = slope(pose, region, along)
    step = heading(angle) * length
    bones.push(Backbone { region, along, center: joint + step / 2.0, angle, length })
    joint += step
  }

  bones.reversed()
}

// Builds the tail backward from the rump. It levels off as it nears the floor, and leaves room for
// its club and the blades under its bones.
fn tail(design: Design, pose: Pose, rump: Point) -> List<Backbone> {
  claim result.size == design.tail_bones
  claim every bone in result { bone.region == :tail }
  claim every other: Region {
    result.count(bone => bone.region == other) == if other == :tail { result.size } else { 0 }
  }

  claim every bone in result { identical(bone.length, F64(design.tail_bone_length)) }

  length = F64(design.tail_bone_length)
  lowest = 6.0 + 0.45 * design.chest_depth() + 0.3 * design.tail_tip.size * F64(design.rib_length)
  var bones = List<Backbone>(), joint = rump
  for i in 0..design.tail_bones {
    along = (F64(i) + 0.5) / F64(design.tail_bones)
    steepest = Point(0.8 * F64(design.hind_leg_length), joint.y - lowest).angle()
    angle = min(slope(pose, :tail, along), steepest)
    step = heading(angle) * length
    bones.push(Backbone { region: :tail, along, center: joint - step / 2.0, angle, length })
    joint -= step
  }

  bones
}

// The spine's curve: an S in the neck, an arch in the back, and a wave in the tail.
fn slope(pose: Pose, region: Region, along: F64) -> F64 {
  match region {
    :neck => neck_slope(pose, along)
    :back => pose.tilt + mix(-14.0, 4.0, along)
    :hips => pose.tilt + 4.0
    :tail => {
      wave = 4.0 + 13.0 * heading(along * 290.0).y
      mix(pose.tilt, -50.0 * pose.tail_lift, min(2.0 * along, 1.0)) + wave
    }
  }
}

fn neck_slope(pose: Pose, along: F64) -> F64 {
  steepest = 38.0 + 0.8 * pose.tilt + 30.0 * pose.neck_lift
  end = if along < 0.5 { 5.0 } else { max(pose.tilt - 14.0, -14.0) }
  mix(end, steepest, heading(along * 180.0).y.pow(0.8))
}

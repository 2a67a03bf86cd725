// Puts the whole skeleton together. The views only loop over what's in a Figure.
import ../rules/balance { balance_height_of, balance_of }
import ../rules/design { Design, Region }
import ../rules/feet { far_front_foot_ahead, far_hind_foot_behind, near_front_foot_behind }
import ../rules/fittings { Fitting, skull_center, tail_tip_center }
import ../rules/flesh
import ../rules/point { Point, absurd_measure, from_mm, mix, to_mm }
import ../rules/spine { Pose, hip_socket, lay_out, region_at, shoulder_socket }
import ../rules/stance { Legs, Mount }
import ./backbones { DrawnBackbone, has_the_right_ribs }
import ./girdles
import ./limbs { Bend, DrawnLeg, Leg }
import ./outline { Outline }
import ./posture { Posture }

pub data LegPair { near: DrawnLeg, far: DrawnLeg }

pub type Figure {
  pub readonly design: Design,
  pub readonly backbones: List<DrawnBackbone>,
  pub readonly skull: Fitting,
  pub readonly armor: List<Fitting>,
  pub readonly tail_tip: Fitting,
  pub readonly pelvis: List<Outline>,
  pub readonly shoulder_blade: Outline,
  pub readonly hind: LegPair,
  pub readonly front: LegPair,
  pub readonly balance: Point,
  pub readonly post: F64?,
}
  // The drawing has exactly the backbones that were requested, in all and in each region.
  claim @backbones.size == @design.backbone_count()
  claim every region: Region {
    @backbones.count(drawn => drawn.bone.region == region) == @design.bones_in(region)
  }
  // They run from the neck to the tail, which is how the page numbers them.
  claim every i, drawn in @backbones { drawn.bone.region == region_at(@design, i) }
  // Each pair of ribs starts at its own bone of the back, and each of those bones has a pair.
  claim every drawn in @backbones { has_the_right_ribs(drawn) }

// The leg is bent to put the ball of its foot on the floor at x. That it gets there is only tested.
spec fn stands_at(drawn: DrawnLeg, x: F64) -> Bool {
  identical(drawn, drawn.leg.bent(drawn.leg.standing_at(x)))
}

spec fn is_tucked(drawn: DrawnLeg, droop: F64) -> Bool {
  identical(drawn, drawn.leg.bent(drawn.leg.tucked(droop)))
}

spec fn has_bones_of(pair: LegPair, legs: Legs, length: Int) -> Bool {
  identical(pair.far.leg, pair.near.leg)
    and identical(pair.near.leg.thickness, from_mm(legs.thickness))
    and identical(pair.near.leg.length, F64(length))
}

// The beast at rest. Its claims carry the mount's rules over to what's drawn.
pub fn Figure.new(mount: Mount) -> Figure {
  claim result.design == mount.design

  // The backbones lie where they were weighed, and the mark is at the mount's balance point.
  claim identical(result.backbones.map(drawn => drawn.bone), lay_out(mount.design, mount.pose))
  claim identical(result.balance.x, from_mm(mount.balance))
  claim identical(result.hind.near.leg.socket, Point(0.0, mount.pose.hip_height))
  claim stands_at(result.hind.near, from_mm(mount.hind_feet.middle))

  // On two legs, the arms are raised and the near foot is right under the mark.
  claim if mount.stance is :two_legs {
    is_tucked(result.front.near, 1.0)
      and is_tucked(result.front.far, 0.6)
      and stands_at(result.hind.near, result.balance.x)
  }

  // On four, there's a hand on each side of the middle of the front footing.
  claim if mount.stance is :four_legs(fours) {
    arm = result.front.near.leg
    to_mm(arm.socket.x) == fours.front_feet.middle
      and stands_at(result.front.near, arm.socket.x - 0.12 * arm.length)
      and stands_at(result.front.far, arm.socket.x + 0.06 * arm.length)
  }

  Figure.posed(mount, Posture(mount))
}

pub fn Figure.posed(mount: Mount, moment: Posture) -> Figure {
  claim never panics except [absurd_measure]
  claim result.design == mount.design
  claim has_bones_of(result.hind, mount.hind_legs, mount.design.hind_leg_length)
  claim has_bones_of(result.front, mount.front_legs, mount.design.front_leg_length)
  claim if mount.stance is :four_legs(fours) and fours.post is some(x) {
    identical(result.post, some(from_mm(x)))
  } else {
    result.post is none
  }

  posture = moment.on_legs_of(F64(mount.design.hind_leg_length))
  (design, pose) = (mount.design, posture.pose)
  spine = lay_out(design, pose)
  lumps = flesh.weigh(design, pose, spine)
  shoulder = shoulder_socket(design, pose, spine)
  blade_width = 0.06 * design.chest_depth() + 0.7 * from_mm(mount.front_legs.thickness)
  Figure {
    design,
    backbones: backbones.draw(design, spine, lumps),
    skull: fittings.skull(design, spine),
    armor: fittings.armor(design, spine),
    tail_tip: fittings.tail_tip(design, spine),
    pelvis: girdles.pelvis(design, pose),
    shoulder_blade: girdles.shoulder_blade(shoulder, spine[design.neck_bones + 4], blade_width),
    hind: hind_legs(mount, pose, posture.step),
    front: front_legs(mount, shoulder, posture.arms_down),
    balance: Point(from_mm(balance_of(lumps)), from_mm(balance_height_of(lumps))),
    post: if mount.stance is :four_legs(fours) { fours.post.map(from_mm) } else { none },
  }
}

pub fn Figure.legs(self) -> List<DrawnLeg> { [@hind.far, @front.far, @hind.near, @front.near] }

// Points that the whole skeleton lies within.
pub fn Figure.extremes(self) -> List<Point> {
  var points = @pelvis.flat_map(bone => bone)
  for drawn in @backbones {
    points.extend(drawn.outline)
    if drawn.ribs is some(pair) { points.push(pair.near.tip) }
  }

  for leg in @legs() { points.extend([leg.knee, leg.ankle, leg.ball]) }
  for piece in @armor { points.push(piece.offset(-0.1, 1.0)) }
  points.extend([
    @skull.offset(1.0, 0.0),
    @skull.offset(0.9, -0.4),
    @skull.offset(0.1, -0.3),
    @skull.offset(@design.skull.peak.0, @design.skull.peak.1),
  ])
  points.extend([
    @tail_tip.offset(-0.8, 0.0),
    @tail_tip.offset(-0.4, -0.35),
    @tail_tip.offset(-0.2, @design.tail_tip.peak),
  ])
  points
}

// Where the post meets the spine, or else the skull or the club at its end.
pub fn Figure.post_top(self) -> Point? {
  claim never panics

  x = try @post
  joints =
    @backbones.map(drawn => drawn.bone.front()) + [@tail_tip.base, tail_tip_center(@tail_tip)]

  // Partway through a move, the post may be beyond either end.
  var ahead = skull_center(@skull)
  if x >= ahead.x { return Point(x, ahead.y) }
  for joint in joints {
    if x >= joint.x {
      return Point(x, mix(joint.y, ahead.y, (x - joint.x) / (ahead.x - joint.x)))
    }

    ahead = joint
  }

  Point(x, ahead.y)
}

// Together, the two feet cover the mount's footing.
fn hind_legs(mount: Mount, pose: Pose, middle: F64) -> LegPair {
  length = F64(mount.design.hind_leg_length)
  leg = Leg {
    pair: :hind,
    socket: hip_socket(pose),
    length,
    thickness: from_mm(mount.hind_legs.thickness),
  }

  LegPair {
    near: leg.bent(leg.standing_at(middle)),
    far: leg.bent(leg.standing_at(middle - far_hind_foot_behind * pose.hip_height)),
  }
}

fn front_legs(mount: Mount, socket: Point, down: F64) -> LegPair {
  length = F64(mount.design.front_leg_length)
  leg = Leg { pair: :front, socket, length, thickness: from_mm(mount.front_legs.thickness) }
  near = leg.standing_at(socket.x - near_front_foot_behind * length)
  far = leg.standing_at(socket.x + far_front_foot_ahead * length)
  LegPair {
    near: leg.bent(lowered(leg.tucked(1.0), near, down)),
    far: leg.bent(lowered(leg.tucked(0.6), far, down)),
  }
}

// An arm at either end of its move owes nothing to the other end.
fn lowered(tucked: Bend, standing: Bend, down: F64) -> Bend {
  if down == 0.0 { return tucked }
  if down == 1.0 { return standing }
  tucked * (1.0 - down) + standing * down
}

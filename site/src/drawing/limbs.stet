// Bends each leg to put its foot in place, and shapes its bones.
import ../rules/feet { claw_tip, front_toes, hind_toes }
import ../rules/point { Point, heading }
import ./outline { Outline, long_bone, ribbon }

// The lengths of its bones, as shares of the whole leg. The toes are extra.
pub table Pair | upper: F64 | lower: F64 | foot: F64 | toes: F64 {
  hind         | 0.42       | 0.39       | 0.19      | hind_toes
  front        | 0.44       | 0.38       | 0.18      | front_toes
}

pub data Leg { pair: Pair, socket: Point, length: F64, thickness: F64 }

// The direction of each bone.
pub data Bend { upper: F64, lower: F64, foot: F64, toes: F64 }
pub Bend is vector

// `ball` is where the toes begin.
pub data DrawnLeg { leg: Leg, knee: Point, ankle: Point, ball: Point, toe_angle: F64 }

// The bend that puts the ball of the foot on the floor at x. A hind foot flattens as its leg
// crouches, and a front leg keeps its wrist straight. What's left is a triangle with known sides.
pub fn Leg.standing_at(self, x: F64) -> Bend {
  to_ball = (Point(x, @toe_width() * 0.9) - @socket) / @length
  match @pair {
    :hind => {
      slack = min(to_ball.length(), 1.0).acos().to_degrees()
      foot = min(to_ball.angle() + slack, -10.0)
      to_ankle = to_ball - heading(foot) * @pair.foot
      thigh = to_ankle.angle() + corner(@pair.upper, to_ankle.length(), @pair.lower)
      shin = to_ankle.angle() - corner(@pair.lower, to_ankle.length(), @pair.upper)
      Bend { upper: thigh, lower: shin, foot, toes: 0.0 }
    }
    :front => {
      upper = to_ball.angle() - corner(@pair.upper, to_ball.length(), 1.0 - @pair.upper)
      forearm = to_ball.angle() + corner(1.0 - @pair.upper, to_ball.length(), @pair.upper)
      Bend { upper, lower: forearm, foot: forearm, toes: 0.0 }
    }
  }
}

// An arm that's held in the air. A long one is folded tighter, to keep it off the floor.
pub fn Leg.tucked(self, droop: F64) -> Bend {
  angle = droop * Point(@pair.upper * @length, 0.35 * @socket.y).angle()
  Bend { upper: angle - 180.0, lower: -0.25 * angle, foot: -0.6 * angle, toes: -0.9 * angle }
}

pub fn Leg.bent(self, bend: Bend) -> DrawnLeg {
  knee = @socket + heading(bend.upper) * (@pair.upper * @length)
  ankle = knee + heading(bend.lower) * (@pair.lower * @length)
  ball = ankle + heading(bend.foot) * (@pair.foot * @length)
  DrawnLeg { leg: self, knee, ankle, ball, toe_angle: bend.toes }
}

// The bones from the toes upward, which is the order to paint them in.
pub fn DrawnLeg.bones(self) -> List<Outline> {
  thickness = @leg.thickness
  shin = heading((@ankle - @knee).angle() + 90.0) * thickness
  sole = heading((@ball - @ankle).angle() + 90.0) * (0.26 * thickness)
  @toe(0.8, 0.55) + @toe(1.0, -0.25) + [
    long_bone(@ankle - sole, @ball - sole, 0.42 * thickness),
    long_bone(@ankle + sole, @ball + sole, 0.42 * thickness),
    long_bone(@knee - shin * 0.55, @ankle - shin * 0.4, 0.3 * thickness),
    long_bone(@knee + shin * 0.12, @ankle + shin * 0.1, 0.7 * thickness),
    long_bone(@leg.socket, @knee, thickness),
  ]
}

// Two small bones and a claw.
fn DrawnLeg.toe(self, reach: F64, lift: F64) -> List<Outline> {
  width = @leg.toe_width()
  length = reach * @leg.pair.toes * @leg.length
  joints = [(0.0, 0.2), (0.38, 0.0), (0.68, -0.1), (0.86, 0.0), (claw_tip, -0.6)].map(
    ((ahead, above)) => {
      @ball + Point(ahead * length, (lift + above) * width).turned(@toe_angle)
    }
  )

  [
    ribbon([(joints[2], width), (joints[3], 0.8 * width), (joints[4], 0.0)]),
    long_bone(joints[1], joints[2], 0.65 * width),
    long_bone(joints[0], joints[1], 0.75 * width),
  ]
}

fn Leg.toe_width(self) -> F64 { min(0.4 * @thickness + 0.01 * @length, 0.08 * @length) }

// The angle between a triangle's first two sides, by the law of cosines.
fn corner(a: F64, b: F64, opposite: F64) -> F64 {
  ((a * a + b * b - opposite * opposite) / (2.0 * a * b)).clamp(-1.0, 1.0).acos().to_degrees()
}

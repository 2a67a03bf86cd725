// How a beast holds itself at one moment, which may be partway from one stance to another.
import ../rules/point { from_mm }
import ../rules/spine { Pose }
import ../rules/stance { Mount }

// `step` is how far the hind feet are ahead of the hips. `arms_down` is 0 on two legs and 1 on
// four.
pub data Posture { pose: Pose, step: F64, arms_down: F64, leg_length: F64 }
Posture is vector

// Each time this many milliseconds pass, a beast covers half of what's left of its move.
const half_life = 70.0

pub fn Posture.new(mount: Mount) -> Posture {
  Posture {
    pose: mount.pose,
    step: from_mm(mount.hind_feet.middle),
    arms_down: if mount.stance is :two_legs { 0.0 } else { 1.0 },
    leg_length: F64(mount.design.hind_leg_length),
  }
}

// Bones change at once while the posture catches up, so this keeps the hind feet on the floor.
pub fn Posture.on_legs_of(self, leg_length: F64) -> Posture {
  if leg_length == @leg_length { return self }

  growth = leg_length / @leg_length
  Posture {
    ..self,
    pose: Pose { ..@pose, hip_height: @pose.hip_height * growth },
    step: @step * growth,
    leg_length,
  }
}

// Moves toward the goal, and lands on it exactly once the rest is too little to see.
pub fn Posture.eased_toward(self, goal: Posture, milliseconds: F64) -> Posture {
  left = (self - goal) * (0.5).pow(milliseconds / half_life)
  shares = [left.arms_down, left.pose.neck_lift, left.pose.tail_lift]
  measures = [left.pose.tilt, left.pose.hip_height, left.step]
  if shares.all(it => it.abs() < 0.005) and measures.all(it => it.abs() < 0.2) {
    goal
  } else {
    goal + left
  }
}

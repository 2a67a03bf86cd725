// A beast's footprints, where its balance point lies among them, and how they share its weight.
import ./balance { lever_share, most_lumps }
import ./design { Design }
import ./point { Millimeters, absurd_measure, to_mm }
import ./spine { Pose }

// The drawing and the footprints both start from these measures, so the two agree.

// The toes' length, as a share of their leg's. A claw ends this many toe lengths from the ball.
pub const hind_toes = 0.17
pub const front_toes = 0.13
pub const claw_tip = 1.08

// One foot of each pair is a little behind the other, so that both can be seen. The near hind foot
// is at its footprint's middle. The far one is behind it by a share of the hips' height, so the
// lower a beast crouches, the closer together it keeps them.
pub const far_hind_foot_behind = 0.19

// There's a front foot on each side of their footprint's middle, by these shares of the leg.
pub const near_front_foot_behind = 0.12
pub const far_front_foot_ahead = 0.06

// How far a footprint reaches from its middle, in millimeters for each meter of leg.
const hind_toe_reach = per_meter(claw_tip * hind_toes)
const front_heel_reach = per_meter(near_front_foot_behind)
const front_toe_reach = per_meter(far_front_foot_ahead + claw_tip * front_toes)

fn per_meter(share: F64) -> Int { to_mm(100.0 * share) }

// The stretch of floor that a pair of feet stands on, in millimeters ahead of the hips. Their load
// rests at `middle`. It runs back from there to the ball of one foot, and on to the other's claws.
pub data Footing { middle: Millimeters, behind: Size, ahead: Size }

pub fn Footing.hind(design: Design, pose: Pose, middle: Millimeters) -> Footing {
  Footing {
    middle,
    behind: Size.of(to_mm(far_hind_foot_behind * pose.hip_height)) else absurd_measure(),
    ahead: design.hind_leg_length * hind_toe_reach / 100,
  }
}

pub fn Footing.front(design: Design, middle: Millimeters) -> Footing {
  Footing {
    middle,
    behind: design.front_leg_length * front_heel_reach / 100,
    ahead: design.front_leg_length * front_toe_reach / 100,
  }
}

pub fn Footing.heel(self) -> Int { @middle - @behind }

pub fn Footing.toe(self) -> Int { @middle + @ahead }

// Where the balance point of a beast on four legs can be, from the tail's end to the head's.
pub type Spot = behind | back_of_hind | front_of_hind | between | on_front | past

// A footprint includes its edges. Where the two overlap, the point is on the hind one.
pub fn spot_of(balance: Int, hind: Footing, front: Footing) -> Spot {
  if balance < hind.heel() { return :behind }
  if balance <= hind.middle { return :back_of_hind }
  if balance <= hind.toe() { return :front_of_hind }
  if balance < front.heel() { return :between }
  if balance <= front.toe() { :on_front } else { :past }
}

// The hind feet carry the rest, since a post only steadies the mount.
pub fn load_on_front_feet(
  grams: Size,
  balance: Millimeters,
  hind: Footing,
  front: Footing,
) -> Size {
  require grams <= most_lumps * 1_000_000_000

  // Front feet reach back at most four times as far as hind toes reach forward. So a point that's
  // on them is at least a fifth of the way there, and they carry something.
  claim if grams >= 5
      and front.behind <= 4 * hind.ahead
      and spot_of(balance, hind, front) == :on_front {
    result > 0
  }

  // Hind toes can reach past the middle of the front feet. There the lever would leave idle the
  // very feet that the beast balances on.
  if front.middle <= balance <= hind.toe() { return 0 }
  lever_share(grams, balance, hind.middle, front.middle)
}

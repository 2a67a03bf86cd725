// A beast's footprints, where its balance point lies among them, and how they share its weight.
import ./balance { lever_share, most_lumps }
import ./point { Millimeters }

// The stretch of floor that a pair of feet stands on, in millimeters ahead of the hips. Their load
// rests at `middle`. It runs back from there to the ball of one foot, and on to the other's claws.
// Those lengths have to match the feet in drawing/figure.stet, whose tests compare them.
pub data Footing { middle: Millimeters, behind: Size, ahead: Size }

pub fn Footing.heel(self) -> Int { @middle - @behind }

pub fn Footing.toe(self) -> Int { @middle + @ahead }

// Where the balance point of a beast on four legs can be, from the tail's end to the head's.
pub type Spot = behind | back_of_hind | front_of_hind | between | on_front | past

// A footprint includes its edges. Where the two overlap, the point is on the hind one.
pub fn spot_of(balance: Int, hind: Footing, front: Footing) -> Spot {
  if balance < hind.heel() { return :behind }
  if balance <= hind.middle { return :back_of_hind }
  if balance <= hind.toe() { return :front_of_hind }
  if balance < front.heel() { return :between }
  if balance <= front.toe() { :on_front } else { :past }
}

// The hind feet carry the rest, since a post only steadies the mount.
pub fn load_on_front_feet(
  grams: Size,
  balance: Millimeters,
  hind: Footing,
  front: Footing,
) -> Size {
  require grams <= most_lumps * 1_000_000_000

  // Front feet reach back at most four times as far as hind toes reach forward. So a point that's
  // on them is at least a fifth of the way there, and they carry something.
  claim if grams >= 5
      and front.behind <= 4 * hind.ahead
      and spot_of(balance, hind, front) == :on_front {
    result > 0
  }

  // Hind toes can reach past the middle of the front feet. There the lever would leave idle the
  // very feet that the beast balances on.
  if front.middle <= balance <= hind.toe() { return 0 }
  lever_share(grams, balance, hind.middle, front.middle)
}

// A beast's footprints, and where its balance point lies among them.
import ./point { Millimeters }

// The stretch of floor that a pair of feet stands on, in millimeters ahead of the hips. Their load
// rests at `middle`. It runs back from there to the ball of one foot, and on to the other's claws.
// Those lengths have to match the feet in drawing/figure.stet, whose tests compare them.
pub data Footing { middle: Millimeters, behind: Size, ahead: Size }

pub fn Footing.heel(self) -> Int { @middle - @behind }

pub fn Footing.toe(self) -> Int { @middle + @ahead }

// Where the balance point of a beast on four legs can be, from the tail's end to the head's.
pub type Spot = behind | back_of_hind | front_of_hind | between | on_front | past

// A footprint includes its edges. Where the two overlap, the point is on the hind one.
pub fn spot_of(balance: Int, hind: Footing, front: Footing) -> Spot {
  if balance < hind.heel() { return :behind }
  if balance <= hind.middle { return :back_of_hind }
  if balance <= hind.toe() { return :front_of_hind }
  if balance < front.heel() { return :between }
  if balance <= front.toe() { :on_front } else { :past }
}

// Weights, levers and the strength of a bone, in whole grams and millimeters.
import ./point { Millimeters }

pub type Part = skull | neck | trunk | tail | limbs | armor | tail_tip

// No piece of a beast weighs even 10 tons. This allows a thousand.
pub type Grams = Int where 0 <= it <= 1_000_000_000

// A piece of the animal, with its weight gathered at one place. It hangs from the backbone that has
// this index.
pub data Lump { part: Part, backbone: Int, grams: Grams, x: Millimeters, y: Millimeters }

// A beast has under 150 lumps. Up to this many, their sums can't overflow.
pub const most_lumps = 1000

pub fn weight_of(lumps: [Lump]) -> Int {
  require lumps.size <= most_lumps
  claim never panics
  claim 0 <= result <= most_lumps * 1_000_000_000

  lumps.sum(lump => lump.grams)
}

// How hard the lumps would tip forward, on a see-saw with this pivot.
pub spec fn tipping(lumps: [Lump], pivot: Int) -> Int {
  lumps.sum(lump => lump.grams * (lump.x - pivot))
}

// Where a see-saw's pivot would have to go, to the millimeter.
pub fn balance_of(lumps: [Lump]) -> Millimeters {
  require lumps.size <= most_lumps, weight_of(lumps) > 0
  claim never panics
  claim tipping(lumps, result) >= 0 and tipping(lumps, result + 1) < 0

  pivot = lumps.sum(lump => lump.grams * lump.x).floor_div(weight_of(lumps))
  proof tipping_in_totals(lumps, pivot)
  pivot
}

proof fn tipping_in_totals(lumps: [Lump], pivot: Int) {
  claim tipping(lumps, pivot)
    == lumps.sum(lump => lump.grams * lump.x) - pivot * lumps.sum(lump => lump.grams)

  if lumps.size > 0 { tipping_in_totals(lumps[1..], pivot) }
}

pub fn balance_height_of(lumps: [Lump]) -> Int {
  require lumps.size <= most_lumps, weight_of(lumps) > 0
  claim never panics

  lumps.sum(lump => lump.grams * lump.y).floor_div(weight_of(lumps))
}

// How much of a weight rests on the front one of two supports, by the law of the lever alone.
pub fn lever_share(
  grams: Size,
  balance: Millimeters,
  hind: Millimeters,
  front: Millimeters,
) -> Size {
  require grams <= most_lumps * 1_000_000_000
  claim never panics
  claim result <= grams
  claim if balance <= hind { result == 0 } else if balance >= front { result == grams }

  // This is the law of the lever, to the gram.
  claim if hind < balance < front {
    result * (front - hind) <= grams * (balance - hind) < (result + 1) * (front - hind)
  }

  // Rounding down leaves them something, once the point is a fifth of the way to them.
  claim if grams >= 5 and hind < balance and front - hind <= 5 * (balance - hind) { result > 0 }

  if balance <= hind { return 0 }
  if balance >= front { return grams }
  grams * (balance - hind) / (front - hind)
}

// A bone's strength goes by its cross section, so one that's twice as thick holds four times as
// much. This figure gives an animal as heavy as a tyrannosaur a thigh about as thick as one's.
const grams_per_square_mm = 90

// Even a bone that carries nothing is at most this many times as long as it's thick.
const most_slender = 32

pub spec fn can_carry(thickness: Int, grams: Int) -> Bool {
  2 * thickness * thickness * grams_per_square_mm >= grams
}

// The thinnest bones on which a pair of legs of this length can carry this weight.
pub fn thickness_for(grams: Size, length: Size) -> Size {
  claim can_carry(result, grams) and result >= length / most_slender
  claim result == length / most_slender or not can_carry(result - 1, grams)

  area = grams.ceil_div(2 * grams_per_square_mm)
  side = area.isqrt()
  max(if side * side < area { side + 1 } else { side }, length / most_slender)
}

pub proof fn more_weight_never_thins_a_leg(lighter: Size, heavier: Size, length: Size) {
  require lighter <= heavier
  claim thickness_for(lighter, length) <= thickness_for(heavier, length)
}

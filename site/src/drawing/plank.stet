// Stands the see-saw's parts on its plank, as crates with their names on. Places are in the
// picture's units, along the plank from the pivot and up from its top.
import ../rules/see_saw { Rider, Tilt }

// These are of the picture, and of the plank.
pub const half_width = 200.0
pub const half_length = 180.0

// The part that's farthest from the pivot stands this far out, and sets the scale for the others.
const farthest_place = 140.0

const gap = 4.0

// The plank's turn, in degrees clockwise. The beast faces right.
pub table turn(tilt: Tilt) -> F64 {
  :level    => 0.0
  :forward  => 7.0
  :backward => -7.0
}

// `x` is its middle, where its peg meets the plank.
pub data Crate { rider: Rider, x: F64, bottom: F64, width: F64, height: F64 }

pub fn Crate.top(self) -> F64 { @bottom + @height }

// Crates that would run into each other are piled up, with the heaviest at the bottom.
pub fn stack(riders: [Rider]) -> List<Crate> {
  farthest = F64(riders.map(rider => rider.ahead.abs()).max() else 0)
  whole = riders.sum(rider => F64(rider.grams))
  var crates = List<Crate>()
  for rider in riders.sorted_by(it => -it.grams) {
    var crate = Crate {
      rider,
      x: if farthest == 0.0 { 0.0 } else { farthest_place * F64(rider.ahead) / farthest },
      bottom: gap,
      width: 12.0 + 7.0 * F64(rider.name.size),
      height: 20.0 + 50.0 * F64(rider.grams) / whole,
    }

    for other in crates.sorted_by(it => it.bottom) {
      if are_too_close(crate, other) { crate.bottom = other.top() + gap }
    }

    crates.push(crate)
  }

  crates
}

fn are_too_close(a: Crate, b: Crate) -> Bool {
  (a.x - b.x).abs() < (a.width + b.width) / 2.0 + gap
    and a.bottom < b.top() + gap
    and b.bottom < a.top() + gap
}

// How far the picture reaches above the pivot. It's the same for most beasts, so that the plank
// stays put during a drag, and grows for a tall pile on the end that's raised.
pub fn headroom(crates: [Crate]) -> F64 {
  max(130.0, (crates.map(crate => crate.top()).max() else 0.0) + 25.0)
}

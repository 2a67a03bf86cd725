// Looks for one change that would put a beast on two legs.
import ./design { Design, Dial }
import ./parts { Armor, Skull, TailTip }
import ./stance { Mount, mount }

// One slider moved, or one part swapped.
pub type Change = slide(Dial, Int) | skull(Skull) | armor(Armor) | tail_tip(TailTip)

pub fn Change.applied_to(self, design: Design) -> Design {
  var changed = design
  match self {
    :slide(dial, setting) => changed.set(dial, setting)
    :skull(skull) => changed.skull = skull
    :armor(armor) => changed.armor = armor
    :tail_tip(tail_tip) => changed.tail_tip = tail_tip
  }

  changed
}

pub fn Change.label(self, design: Design) -> Text {
  match self {
    :slide(dial, setting) => {
      unit = if dial.is_length { " cm" } else { "" }
      "{dial.label}: {design.get(dial)} → {setting}{unit}"
    }
    :skull(skull) => "{design.skull.label} → {skull.label}"
    :armor(armor) => "{design.armor.label} → {armor.label}"
    :tail_tip(tail_tip) => "{design.tail_tip.label} → {tail_tip.label}"
  }
}

pub type Advice = works(List<Change>) | closer(Change) | stuck

// The sliders under Stretch, Body and Parts, each from the top.
pub const page_order: List<Dial> = [
  :neck_bones, :neck_bone_length, :tail_bones, :tail_bone_length, :hind_leg_length,
  :front_leg_length, :back_bones, :hip_bones, :back_bone_length, :rib_length, :skull_length,
]

// Only the multiples of this are tried.
table stride(dial: Dial) -> Int {
  :skull_length or :rib_length or :hind_leg_length or :front_leg_length => 10
  else => 1
}

const most_slides = 3

// A change that has been tried. `miss` is in millimeters, and 0 on two legs. `size` is how far it
// moves its slider, or how much a swap changes the weight.
data Trial { change: Change, miss: Int, size: Int }

// This mounts some 300 beasts, so it's too slow for the page's own thread.
pub fn advise(beast: Mount) -> Advice {
  choose(page_order.map(dial => try_slider(beast.design, dial)), try_swaps(beast), miss_of(beast))
}

// The trials come in the page's order, lower settings first. Sorting and min_by both favor the
// earlier of two equals, which settles every tie.
fn choose(sliders: [List<Trial>], swaps: [Trial], miss: Int) -> Advice {
  nearest = sliders.filter_map(trials => smallest_that_works(trials))
  var offers = nearest.sorted_by(trial => trial.size)
  offers.truncate(most_slides)
  if smallest_that_works(swaps) is some(swap) { offers.push(swap) }
  if not offers.is_empty() { return :works(offers.map(trial => trial.change)) }

  slides = sliders.flat_map(trials => trials)
  best = slides.min_by(trial => (trial.miss, trial.size)) else return :stuck
  if best.miss < miss { :closer(best.change) } else { :stuck }
}

fn smallest_that_works(trials: [Trial]) -> Trial? {
  working = trials.filter(trial => trial.miss == 0)
  working.min_by(trial => trial.size)
}

fn try_slider(design: Design, dial: Dial) -> List<Trial> {
  var trials = List<Trial>()
  for setting in dial.low..=dial.high {
    if setting % stride(dial) != 0 { continue }
    change = Change.slide(dial, setting)

    // No range is over 350, so shares that differ at all differ by several millionths.
    millionths = 1_000_000 * (setting - design.get(dial)).abs() / (dial.high - dial.low)
    trials.push(Trial { change, miss: miss_of(mount(change.applied_to(design))), size: millionths })
  }

  trials
}

fn try_swaps(beast: Mount) -> List<Trial> {
  swaps = Skull.all.map(skull => Change.skull(skull))
    + Armor.all.map(armor => Change.armor(armor))
    + TailTip.all.map(tail_tip => Change.tail_tip(tail_tip))
  swaps.map(change => {
    changed = mount(change.applied_to(beast.design))
    Trial { change, miss: miss_of(changed), size: (changed.grams - beast.grams).abs() }
  })
}

fn miss_of(beast: Mount) -> Int {
  if beast.stance is :four_legs(fours) { fours.miss.abs() } else { 0 }
}

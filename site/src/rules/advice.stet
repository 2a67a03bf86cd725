// Looks for one change that would put a beast on two legs.
import ./design { Design, Dial }
import ./drawers { page_order }
import ./parts { Armor, Skull, TailTip }
import ./stance { Mount, mount }

// One slider moved, or one part swapped.
pub type Change = slide(Dial, Int) | skull(Skull) | armor(Armor) | tail_tip(TailTip)

pub fn Change.applied_to(self, design: Design) -> Design {
  // It changes just what it names.
  claim every dial: Dial {
    result.get(dial)
      == if self is :slide(moved, setting) and moved == dial {
        setting.clamp(dial.low, dial.high)
      } else {
        design.get(dial)
      }
  }

  claim result.skull == if self is :skull(skull) { skull } else { design.skull }
  claim result.armor == if self is :armor(armor) { armor } else { design.armor }
  claim result.tail_tip == if self is :tail_tip(tail_tip) { tail_tip } else { design.tail_tip }

  var changed = design
  match self {
    :slide(dial, setting) => changed.set(dial, setting)
    :skull(skull) => changed.skull = skull
    :armor(armor) => changed.armor = armor
    :tail_tip(tail_tip) => changed.tail_tip = tail_tip
  }

  changed
}

pub fn Change.label(self, design: Design) -> Text {
  match self {
    :slide(dial, setting) => {
      unit = if dial.is_length { " cm" } else { "" }
      "{dial.label}: {design.get(dial)} → {setting}{unit}"
    }
    :skull(skull) => "{design.skull.label} → {skull.label}"
    :armor(armor) => "{design.armor.label} → {armor.label}"
    :tail_tip(tail_tip) => "{design.tail_tip.label} → {tail_tip.label}"
  }
}

pub type Advice = works(List<Change>) | closer(Change) | stuck

// Only the multiples of this are tried.
table stride(dial: Dial) -> Int {
  :skull_length or :rib_length or :hind_leg_length or :front_leg_length => 10
  else => 1
}

const most_slides = 3

// A change that has been tried. `miss` is in millimeters, and 0 on two legs. `size` is how far it
// moves its slider, or how much a swap changes the weight.
data Trial { change: Change, miss: Int, size: Int }

// The claims have their own words for a miss, and for the changes that the search has to try.
spec fn missed_by(beast: Mount) -> Int {
  match beast.stance {
    :two_legs => 0
    :four_legs(fours) => max(fours.miss, -fours.miss)
  }
}

spec fn miss_after(design: Design, change: Change) -> Int {
  missed_by(mount(change.applied_to(design)))
}

spec fn is_tried(dial: Dial, setting: Int) -> Bool {
  is_coarse = dial is :skull_length | :rib_length | :hind_leg_length | :front_leg_length
  dial.low <= setting <= dial.high and (not is_coarse or setting % 10 == 0)
}

spec fn are_true(design: Design, trials: [Trial]) -> Bool {
  every trial in trials {
    trial.miss == miss_after(design, trial.change)
      and (trial.miss == 0) == (mount(trial.change.applied_to(design)).stance is :two_legs)
  }
}

// This mounts some 300 beasts, so it's too slow for the page's own thread.
pub fn advise(beast: Mount) -> Advice {
  spec design = beast.design
  claim if result is :works(changes) {
    1 <= changes.size <= 4
      and every change in changes { mount(change.applied_to(design)).stance is :two_legs }
  }

  claim if result is :closer(change) { miss_after(design, change) < missed_by(beast) }

  // It never says that no one change is enough, or that none gets closer, if one is or does.
  claim every dial: Dial {
    every setting: Int {
      if is_tried(dial, setting) {
        left = miss_after(design, :slide(dial, setting))
        match result {
          :works(_) => true
          :closer(change) => 0 < miss_after(design, change) <= left
          :stuck => missed_by(beast) <= left
        }
      }
    }
  }

  claim every swap: Change {
    result is :works(_) or swap is :slide(_, _) or miss_after(design, swap) > 0
  }

  sliders = try_sliders(beast.design)
  advice = choose(sliders, try_swaps(beast), miss_of(beast))

  prove if advice is :closer(change) {
    0 < miss_after(design, change) and every trials in sliders {
      every trial in trials { miss_after(design, change) <= trial.miss }
    }
  }

  prove every dial: Dial {
    every setting: Int {
      if is_tried(dial, setting) {
        any trials in sliders {
          any trial in trials { trial.miss == miss_after(design, :slide(dial, setting)) }
        }
      }
    }
  }

  advice
}

// The trials come in the page's order, lower settings first. Sorting and min_by both favor the
// earlier of two equals, which settles every tie.
fn choose(sliders: [List<Trial>], swaps: [Trial], miss: Int) -> Advice {
  claim if result is :works(changes) {
    1 <= changes.size <= 4 and every change in changes {
      (any trial in swaps { trial.change == change and trial.miss == 0 }) or any trials in sliders {
        any trial in trials { trial.change == change and trial.miss == 0 }
      }
    }
  }

  claim result is :works(_) or every trial in swaps { trial.miss != 0 }
  claim result is :works(_) or every trials in sliders {
    every trial in trials { trial.miss != 0 }
  }

  claim if result is :stuck {
    every trials in sliders {
      every trial in trials { miss <= trial.miss }
    }
  }

  claim if result is :closer(change) {
    any own in sliders {
      any best in own {
        best.change == change and best.miss < miss and every trials in sliders {
          every trial in trials { best.miss <= trial.miss }
        }
      }
    }
  }

  nearest = sliders.filter_map(trials => smallest_that_works(trials))
  var offers = nearest.sorted_by(trial => trial.size)
  offers.truncate(most_slides)
  if smallest_that_works(swaps) is some(swap) { offers.push(swap) }
  if not offers.is_empty() { return :works(offers.map(trial => trial.change)) }

  slides = sliders.flat_map(trials => trials)
  best = slides.min_by(trial => (trial.miss, trial.size)) else return :stuck
  if best.miss < miss { :closer(best.change) } else { :stuck }
}

fn smallest_that_works(trials: [Trial]) -> Trial? {
  working = trials.filter(trial => trial.miss == 0)
  working.min_by(trial => trial.size)
}

fn try_sliders(design: Design) -> List<List<Trial>> {
  claim every trials in result { are_true(design, trials) }
  claim every dial: Dial {
    every setting: Int {
      if is_tried(dial, setting) {
        any trials in result {
          any trial in trials { trial.change == :slide(dial, setting) }
        }
      }
    }
  }

  page_order.map(dial => try_slider(design, dial))
}

fn try_slider(design: Design, dial: Dial) -> List<Trial> {
  claim are_true(design, result)
  claim every setting: Int {
    if is_tried(dial, setting) {
      any trial in result { trial.change == :slide(dial, setting) }
    }
  }

  var trials = List<Trial>()
  for setting in dial.low..=dial.high {
    invariant are_true(design, trials)
    invariant every done in dial.low..setting {
      if is_tried(dial, done) {
        any trial in trials { trial.change == :slide(dial, done) }
      }
    }

    if setting % stride(dial) != 0 { continue }
    change = Change.slide(dial, setting)

    // No range is over 350, so shares that differ at all differ by several millionths.
    millionths = 1_000_000 * (setting - design.get(dial)).abs() / (dial.high - dial.low)
    trials.push(Trial { change, miss: miss_of(mount(change.applied_to(design))), size: millionths })
  }

  trials
}

fn try_swaps(beast: Mount) -> List<Trial> {
  claim are_true(beast.design, result)
  claim every swap: Change {
    swap is :slide(_, _) or any trial in result { trial.change == swap }
  }

  swaps = Skull.all.map(skull => Change.skull(skull))
    + Armor.all.map(armor => Change.armor(armor))
    + TailTip.all.map(tail_tip => Change.tail_tip(tail_tip))
  swaps.map(swap => try_swap(beast, swap))
}

fn try_swap(beast: Mount, swap: Change) -> Trial {
  claim result.change == swap and result.miss == miss_after(beast.design, swap)
  claim (result.miss == 0) == (mount(swap.applied_to(beast.design)).stance is :two_legs)

  changed = mount(swap.applied_to(beast.design))
  Trial { change: swap, miss: miss_of(changed), size: (changed.grams - beast.grams).abs() }
}

fn miss_of(beast: Mount) -> Int {
  if beast.stance is :four_legs(fours) { fours.miss.abs() } else { 0 }
}

// Puts a beast's parts on a see-saw, to show why it stands as it does.
import ./balance { Lump, Part, balance_of, most_lumps, weight_of }
import ./design { Design }
import ./point { Millimeters }
import ./stance { Mount, lumps_of, step_toward }
import ./words { whole_kilograms }

pub table Tilt | caption: Str {
  level        | "Level"
  forward      | "Tips forward"
  backward     | "Tips backward"
}

// A part on the plank. `ahead` is in millimeters from the pivot, and negative behind it.
// `kilograms` is its weight as the list gives it.
pub data Rider {
  key part: Part,
  name: Text,
  grams: Size where it <= 1_000_000_000_000,
  kilograms: Int,
  ahead: Int where -2_000_000 <= it <= 2_000_000,
}

pub data SeeSaw { tilt: Tilt, riders: List<Rider> }

pub fn SeeSaw.new(mount: Mount) -> SeeSaw {
  claim (result.tilt == :level) == (mount.stance is :two_legs)
  claim (result.tilt == :forward) == (mount.stance is :four_legs(fours) and fours.miss > 0)
  claim (result.tilt == :backward) == (mount.stance is :four_legs(fours) and fours.miss < 0)
  claim result.riders.sum(rider => rider.kilograms) == whole_kilograms(mount.grams)

  design = mount.design
  lumps = lumps_of(design, mount.upright_pose)
  balance = balance_of(lumps)
  pivot = step_toward(design, balance)
  tilt: Tilt = if balance > pivot { :forward } else if balance < pivot { :backward } else { :level }

  before = seat(design, lumps, pivot, [:skull, :neck])
  after = seat(design, lumps, pivot, [:limbs, :armor, :tail, :tail_tip])

  // The body gets what's left after rounding, so that the list adds up to the plaque's weight.
  rest = whole_kilograms(mount.grams)
    - before.sum(rider => rider.kilograms)
    - after.sum(rider => rider.kilograms)
  body = Rider { ..rider_for(design, lumps, pivot, :trunk), kilograms: rest }
  SeeSaw { tilt, riders: before + [body] + after }
}

// A bare back and a plain tip weigh nothing, so they get no seat.
fn seat(design: Design, lumps: [Lump], pivot: Millimeters, parts: [Part]) -> List<Rider> {
  proved require lumps.size <= most_lumps
  claim result.size <= parts.size
  claim every rider in result { 0 <= rider.kilograms <= 1_000_000_000 }

  var riders = List<Rider>()
  for part in parts {
    if lumps.any(lump => lump.part == part and lump.grams > 0) {
      riders.push(rider_for(design, lumps, pivot, part))
    }
  }

  riders
}

fn rider_for(design: Design, lumps: [Lump], pivot: Millimeters, part: Part) -> Rider {
  proved require lumps.size <= most_lumps
  proved require any lump in lumps { lump.part == part and lump.grams > 0 }

  own = lumps.filter(lump => lump.part == part)
  grams = weight_of(own)
  Rider {
    part,
    name: name_of(design, part),
    grams,
    kilograms: whole_kilograms(grams),
    ahead: balance_of(own) - pivot,
  }
}

fn name_of(design: Design, part: Part) -> Str {
  match part {
    :skull => "Skull"
    :neck => "Neck"
    :trunk => "Body"
    :limbs => "Legs"
    :armor => design.armor.label
    :tail => "Tail"
    :tail_tip => design.tail_tip.label
  }
}

// How hard it presses its side of the plank down.
pub fn Rider.pull(self) -> Int { @grams * @ahead.abs() }

pub type Side = ahead | behind | over

// A part whose distance rounds to 0.0 m is on neither side.
pub fn Rider.side(self) -> Side {
  if @tenths_of_a_meter() == 0 { :over } else if @ahead > 0 { :ahead } else { :behind }
}

fn Rider.tenths_of_a_meter(self) -> Int { (@ahead.abs() + 50) / 100 }

pub fn Rider.description(self) -> Text {
  tenths = @tenths_of_a_meter()
  place = match @side() {
    :ahead => "{tenths / 10}.{tenths % 10} m ahead"
    :behind => "{tenths / 10}.{tenths % 10} m behind"
    :over => "over the pivot"
  }

  "{@name} {@kilograms.with_commas()} kg, {place}"
}

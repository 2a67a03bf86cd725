// The parts that can be swapped. Each has a `heft`, which is what it would weigh in kilograms if it
// were a meter long.
import json { Json }

// `peak` is its highest point, ahead of the neck and above it, in shares of its length.
pub table Skull | label: Str | heft: F64 | peak: (F64, F64) {
  hunter        | "Hunter"   | 150.0     | (0.25, 0.36)
  fisher        | "Fisher"   | 60.0      | (0.38, 0.28)
  grazer        | "Grazer"   | 110.0     | (0.42, 0.46)
  crested       | "Crested"  | 130.0     | (-0.32, 0.58)
  domed         | "Domed"    | 220.0     | (0.35, 0.56)
  horned        | "Horned"   | 280.0     | (0.11, 0.59)
}

// `height` is the tallest piece, as a share of a rib's length. `spacing` is the distance from one
// piece to the next, as a share of that height.
pub table Armor | label: Str  | heft: F64 | height: F64 | spacing: F64 {
  bare          | "Bare back" | 0.0       | 0.0         | 0.0
  plates        | "Plates"    | 90.0      | 0.75        | 0.45
  spikes        | "Spikes"    | 35.0      | 0.75        | 0.33
  studs         | "Studs"     | 600.0     | 0.25        | 0.9
}

// `size` is its length, as a share of a rib's. `peak` is how far it rises, as a share of that.
pub table TailTip | label: Str   | heft: F64 | size: F64 | peak: F64 {
  plain           | "Plain tip"  | 0.0       | 0.0       | 0.0
  spiked          | "Spiked tip" | 40.0      | 0.65      | 0.72
  club            | "Club"       | 350.0     | 0.45      | 0.32
  mace            | "Giant club" | 350.0     | 0.72      | 0.44
}

pub Skull is Json
pub Armor is Json
pub TailTip is Json

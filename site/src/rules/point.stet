// Places are in centimeters. x runs forward from the hips, and y runs up from the floor. Angles are
// in degrees, counterclockwise from straight ahead.

pub data Point { x: F64, y: F64 }
pub Point is vector

pub fn Point.new(x: F64, y: F64) -> Point { Point { x, y } }

// A step of one centimeter in this direction.
pub fn heading(angle: F64) -> Point { Point(angle.to_radians().cos(), angle.to_radians().sin()) }

pub fn Point.length(self) -> F64 { @x.hypot(@y) }

pub fn Point.angle(self) -> F64 { @y.atan2(@x).to_degrees() }

pub fn Point.turned(self, angle: F64) -> Point { heading(angle) * @x + heading(angle + 90.0) * @y }

pub fn Point.toward(self, other: Point, share: F64) -> Point { self + (other - self) * share }

pub fn mix(from: F64, to: F64, share: F64) -> F64 { from + (to - from) * share }

// No part of a beast is even 30 meters from its hips. This allows a kilometer.
pub type Millimeters = Int where -1_000_000 <= it <= 1_000_000

// Balance is worked out in whole millimeters, so that its sums are exact.
pub fn to_mm(centimeters: F64) -> Millimeters {
  (centimeters * 10.0).round().to_int(low: -1_000_000, high: 1_000_000) else absurd_measure()
}

// The prover can't follow sines and powers, so this is the one panic that it can't rule out.
pub fn absurd_measure() -> never { panic("a length or a weight isn't a believable number") }

pub fn from_mm(millimeters: Int) -> F64 { F64(millimeters) / 10.0 }

expect (Point(3.0, 4.0).turned(90.0) - Point(-4.0, 3.0)).length() < 1e-9
expect to_mm(-1.26) == -13
expect from_mm(-13) == -1.3

// Remembers the last press, to know when the next is a stray second half of a double-tap or a
// double-click. The first half may scroll the page or take a notice away, and so bring a slider
// under the second. Stet drops such a press on a button, but not on a slider.
import ./rules/design { Dial }
import ./rules/point { Point }

// The two halves of a double-tap are within this many milliseconds and pixels of each other.
const double_tap_time = 500.0
const double_tap_reach = 40.0

// Where and when a press ended, and the slider that took it, if one did.
data Press { place: Point, time: F64, taken_by: Dial? }

// The slider that has taken the press that's down now. When that press ends, it's the last one.
var taken_by: Dial? = none
var last_press: Press? = none

pub fn place_of(event: PointerEvent) -> Point { Point(event.client_x, event.client_y) }

// A second half counts only on the slider that took the first.
pub fn is_stray(event: PointerEvent, dial: Dial) -> Bool {
  first = @last_press else return false
  is_soon = event.time_stamp - first.time < double_tap_time
  is_near = (place_of(event) - first.place).length() < double_tap_reach
  first.taken_by != dial and (event.click_count > 1 or (is_soon and is_near))
}

// A slider calls this at pointerdown, unless the press is stray.
pub fn begin_on(dial: Dial) { @taken_by = dial }

// The page calls this at every pointerup, wherever it is, after any slider's own handler.
pub fn end(event: PointerEvent) {
  @last_press = Press { place: place_of(event), time: event.time_stamp, taken_by: @taken_by.take() }
}

// It calls this instead if the press became a swipe, which is no half of anything.
pub fn cancel() { @taken_by = none }

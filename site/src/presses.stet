// Knows when a press can't have been aimed at the slider that it lands on.
import ./rules/design { Dial }
import ./rules/point { Point }

// The two halves of a double-tap are within this many milliseconds and pixels of each other.
const double_tap_time = 500.0
const double_tap_reach = 40.0

// Where and when a press ended, and the slider that took it, if one did.
data Press { place: Point, time: F64, dial: Dial? }

var previous: Press? = none
var pressed_dial: Dial? = none

pub fn place_of(event: PointerEvent) -> Point { Point(event.client_x, event.client_y) }

// The first half of a double press may scroll the page or take a notice away, and so bring a slider
// under the second. Stet drops such a press on a button, but not on a slider.
pub fn is_stray(event: PointerEvent, dial: Dial) -> Bool {
  first = @previous else return false
  is_soon = event.time_stamp - first.time < double_tap_time
  is_near = (place_of(event) - first.place).length() < double_tap_reach
  first.dial != dial and (event.click_count > 1 or (is_soon and is_near))
}

pub fn begin_on(dial: Dial) { @pressed_dial = dial }

// The page calls this for every press, wherever it is.
pub fn end(event: PointerEvent) {
  @previous = Press { place: place_of(event), time: event.time_stamp, dial: @pressed_dial.take() }
}

// The page may glide on after a swipe, and a finger that lands meanwhile is only stopping it.
pub live is_page_gliding = glide.running

action glide() {
  restart if running

  await sleep(100ms)
}

task notice_swipes {
  loop {
    await Window.wait_for(["pointercancel"])
    @pressed_dial = none
    await Window.wait_for(["touchend", "touchcancel"])
    glide()
  }
}

// This hears the sliders' own panel scroll too, which the window's "scroll" doesn't.
task follow_the_glide {
  run while glide.running

  loop {
    _ = await Window.wait_for_input(false)
    glide()
  }
}

// A slider that moves only for a press that was meant for it.
import browser
import ../bench
import ../presses
import ../rules/design { Dial }
import ../rules/point { Point }

// A browser moves a slider as soon as a finger lands, before it knows whether that finger will
// scroll. So the value that's `wanted` waits until the finger lifts or sets off sideways.
type Finger = ignored | resting(start: Point, wanted: Int?) | dragging

// Once a finger has gone this many pixels, a browser has decided whether to scroll.
const least_drag = 20.0

pub view Slider(dial: Dial) {
  // A finger that joins a swipe sends touch events, but no pointer events.
  var is_touched = false
  var finger = Finger.ignored
  live amount = bench.design.get(dial)
  live reading = if dial.is_length { "{@amount} cm" } else { "{@amount}" }

  fn land(event: PointerEvent) {
    @finger = :ignored
    if presses.is_stray(event, dial) { return }
    presses.begin_on(dial)
    if not presses.is_page_gliding { @finger = :resting(presses.place_of(event), none) }
  }

  fn move_to(place: Point) {
    :resting(start, _) = @finger else return
    way = place - start
    if way.length() < least_drag { return }
    @finger = if way.x.abs() > way.y.abs() { :dragging } else { :ignored }
  }

  fn lift() {
    if @finger is :resting(_, some(wanted)) { bench.slide(dial, wanted) }
    @finger = :ignored
  }

  fn end_touch() {
    @is_touched = false
    bench.let_go()
  }

  fn slide(value: Int, handle: EventHandle) {
    if not @is_touched or @finger is :dragging {
      bench.slide(dial, value)
      return
    }

    if @finger is :resting(start, _) { @finger = :resting(start, value) }

    // Stet wouldn't put the knob back until the finger had gone.
    if browser.event_of(handle)?.target?.as<HTMLInputElement>() is some(input) {
      input.value = "{@amount}"
    }
  }

  <label class="slider">
    <span>{dial.label}</span>
    <b aria-hidden="true">{@reading}</b>
    <input
      type="range"
      aria-label={dial.label}
      aria-valuetext={@reading}
      min={dial.low}
      max={dial.high}
      value={@amount}
      on.input={slide(value, event.handle)}
      on.change={bench.let_go()}
      on.mousedown={if presses.is_stray(event, dial) { event.prevent_default() }}
      on.pointerdown={land(event)}
      on.pointermove={move_to(presses.place_of(event))}
      on.pointerup={lift()}
      on.pointercancel={@finger = :ignored}
      on.touchstart={@is_touched = true}
      on.touchend={end_touch()}
      on.touchcancel={end_touch()}
    />
  </label>
}

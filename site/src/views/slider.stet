// A slider that moves only for a press that was meant for it.
//
// The browser moves a slider as soon as a finger lands, before it knows whether that finger will
// scroll. So a finger's setting waits until it lifts or sets off sideways. The events come in this
// order, with the Finger that each leaves in brackets.
//
// Tap     pointerdown, touchstart [resting], input (held back),
//         pointerup (sets the slider) [ignored], touchend [absent]
// Drag    pointerdown, touchstart [resting], input (held back), pointermove [dragging],
//         input (sets the slider), and so on, pointerup [ignored], touchend [absent]
// Swipe   pointerdown, touchstart [resting], input (held back),
//         pointercancel [ignored], touchend [absent]
// Click   pointerdown, mousedown, input (sets the slider), pointerup, change
//
// A mouse's drag is a click with more inputs, and a key sends just input and change. Whatever is
// set before a touchend or a change is one step of Undo.
import browser
import ../bench
import ../glide
import ../presses
import ../rules/design { Dial }
import ../rules/point { Point }

// There's a finger from touchstart until touchend. A resting one holds back the setting that's
// `wanted`, and an ignored one can no longer set anything.
type Finger = absent | resting(start: Point, wanted: Int?) | dragging | ignored

// Once a finger has gone this many pixels, a browser has decided whether to scroll.
const least_drag = 20.0

pub view Slider(dial: Dial) {
  // Where the press that's down has landed, if it was meant for this slider. A finger that joins a
  // swipe sends touch events but no pointer events, so it has none.
  var aim: Point? = none
  var finger = Finger.absent
  live amount = bench.design.get(dial)
  live reading = if dial.is_length { "{@amount} cm" } else { "{@amount}" }

  fn take_aim(event: PointerEvent) {
    @aim = none
    if not presses.is_stray(event, dial) {
      presses.begin_on(dial)
      if not glide.is_gliding { @aim = presses.place_of(event) }
    }

    // The latest press takes over from a finger that's already down.
    if @finger is not :absent { land_finger() }
  }

  fn land_finger() {
    @finger = if @aim is some(start) { :resting(start, none) } else { :ignored }
  }

  // Having no aim doesn't stop a mouse, so its stray press is refused here. Only this event can
  // keep it from moving the knob, and only this one has the browser's count of clicks.
  fn refuse_stray_click(event: PointerEvent) {
    if presses.is_stray(event, dial) { event.prevent_default() }
  }

  fn set_or_hold_back(value: Int, handle: EventHandle) {
    match @finger {
      :absent | :dragging => bench.slide(dial, value)
      :resting(start, _) => {
        @finger = :resting(start, value)
        put_knob_back(handle)
      }
      :ignored => put_knob_back(handle)
    }
  }

  // Stet wouldn't do this until the finger had gone.
  fn put_knob_back(handle: EventHandle) {
    if browser.event_of(handle)?.target?.as<HTMLInputElement>() is some(input) {
      input.value = "{@amount}"
    }
  }

  fn watch_for_drag(place: Point) {
    :resting(start, _) = @finger else return
    way = place - start
    if way.length() < least_drag { return }
    @finger = if way.x.abs() > way.y.abs() { :dragging } else { :ignored }
  }

  fn release() {
    if @finger is :resting(_, some(wanted)) { bench.slide(dial, wanted) }
    drop_press()
  }

  fn drop_press() {
    @aim = none
    if @finger is not :absent { @finger = :ignored }
  }

  fn lift_finger() {
    @finger = :absent
    bench.let_go()
  }

  <label class="slider">
    <span>{dial.label}</span>
    <b aria-hidden="true">{@reading}</b>
    <input
      type="range"
      aria-label={dial.label}
      aria-valuetext={@reading}
      min={dial.low}
      max={dial.high}
      value={@amount}
      on.pointerdown={take_aim(event)}
      on.touchstart={land_finger()}
      on.mousedown={refuse_stray_click(event)}
      on.input={set_or_hold_back(value, event.handle)}
      on.pointermove={watch_for_drag(presses.place_of(event))}
      on.pointerup={release()}
      on.pointercancel={drop_press()}
      on.touchend={lift_finger()}
      on.touchcancel={lift_finger()}
      on.change={bench.let_go()}
    />
  </label>
}

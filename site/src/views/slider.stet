import ../bench
import ../rules/design { Dial }

pub view Slider(dial: Dial) {
  live amount = bench.design.get(dial)
  live reading = if dial.is_length { "{@amount} cm" } else { "{@amount}" }

  <label class="slider">
    <span>{dial.label}</span>
    <b aria-hidden="true">{@reading}</b>
    <input
      type="range"
      aria-label={dial.label}
      aria-valuetext={@reading}
      min={dial.low}
      max={dial.high}
      value={@amount}
      on.input={bench.slide(dial, value)}
      on.change={bench.let_go()}
    />
  </label>
}

// Shows the hall's beasts side by side, all at one scale.
import icons { Icon }
import ../drawing/camera { Extent, visitor_height }
import ../drawing/figure { Figure }
import ../hall
import ../rules/roster { Resident }
import ../rules/stance
import ../rules/words
import ./scenery { Visitor }
import ./skeleton { Skeleton }

const pixels_per_centimeter = 0.3

pub view Gallery() {
  <section class="gallery" tabindex="-1">
    <h2>"My museum hall"</h2>
    if hall.residents.is_empty() {
      <p class="vacant">
        "Your hall is empty. Add a few beasts, and they'll stand here side by side."
      </p>
    } else {
      <ul class="dark">
        for resident in hall.residents { <Bay resident={resident}/> }
      </ul>
    }
    if not hall.away.is_empty() {
      <div class="row away">
        // Two of these can share an id, if the browser's storage was cleared in between.
        for resident in hall.away key resident.design {
          <button on.click={hall.put_back(resident)}>
            <Icon name={icons.undo_2}/>"Put back {resident.name}"
          </button>
        }
      </div>
    }
  </section>
}

view Bay(resident: Resident) {
  live mount = stance.mount(resident.design)
  live figure = Figure(@mount)
  live extent = Extent(@figure)
  live width = @extent.visitor_x() + 30.0 - @extent.left
  live height = max(@extent.top, visitor_height)

  fn open() {
    hall.open(resident)
    Window.scroll("html", 0, 0)
  }

  <li>
    <svg
      viewBox="{@extent.left} {-@height} {@width} {@height}"
      width={@width * pixels_per_centimeter}
      height={@height * pixels_per_centimeter}
      aria-hidden="true"
    >
      <Skeleton figure={@figure}/>
      <Visitor x={@extent.visitor_x()}/>
    </svg>
    <div class="sign">
      <h3>{resident.name}</h3>
      <p>"{words.meters(@extent.right - @extent.left)} long, {words.kilograms(@mount.grams)}"</p>
      <div class="row">
        <button class="small" aria-label="Open {resident.name}" on.click={open()}>"Open"</button>
        <button
          class="small ghost"
          aria-label="Remove {resident.name}"
          on.click={hall.remove(resident)}
        >
          <Icon name={icons.x}/>"Remove"
        </button>
      </div>
    </div>
  </li>
}

// The see-saw under the plaque, and the list of the parts that ride it.
import ../drawing/plank { half_length, half_width }
import ../rules/see_saw { Rider, SeeSaw }
import ../rules/stance { Mount }

pub view SeeSawSection(mount: Mount) {
  live see_saw = SeeSaw(mount)
  live strongest = @see_saw.riders.map(rider => rider.pull()).max() else 0

  <section class="see-saw" aria-label="See-saw">
    <figure>
      <figcaption>{@see_saw.tilt.caption}</figcaption>
      <Plank see_saw={@see_saw}/>
    </figure>
    <div>
      <ul>
        for rider in @see_saw.riders { <Pull rider={rider} strongest={@strongest}/> }
      </ul>
      <p class="muted">
        "Each bar is a part's pull: its weight times its distance from the pivot."
      </p>
    </div>
  </section>
}

// The list says all that this shows, so a screen reader passes over it.
view Plank(see_saw: SeeSaw) {
  live crates = plank.stack(see_saw.riders)
  live headroom = plank.headroom(@crates)

  <svg
    viewBox="{-half_width} {-@headroom} {2.0 * half_width} {@headroom + 54.0}"
    aria-hidden="true"
  >
    <path class="pivot" d="M0 6l17 24h-34Z"/>
    <path class="ground" d="M{-half_width} 30H{half_width}"/>
    <text x="-140" y="48">"behind"</text>
    <text y="48">"hind feet"</text>
    <text x="140" y="48">"ahead"</text>
    <g transform="rotate({plank.turn(see_saw.tilt)})">
      <rect class="plank" x={-half_length} width={2.0 * half_length} height="7" rx="3"/>
      for crate in @crates key crate.rider.part {
        <path class="peg" d="M{crate.x} 0V{-crate.bottom}"/>
      }
      for crate in @crates key crate.rider.part {
        <g
          class="crate side-{crate.rider.side().name}"
          transform="translate({crate.x} {-crate.top()})"
        >
          <rect x={-crate.width / 2.0} width={crate.width} height={crate.height} rx="4"/>
          <text y={crate.height / 2.0 + 4.5}>{crate.rider.name}</text>
        </g>
      }
    </g>
  </svg>
}

// The strongest pull fills its row, and the others are drawn to that scale.
view Pull(rider: Rider, strongest: Int) {
  percent = if strongest == 0 { 0.0 } else { 100.0 * F64(rider.pull()) / F64(strongest) }

  <li class="side-{rider.side().name}">
    {rider.description()}
    <span class="pull" style.width="{percent.round_to(1)}%"></span>
  </li>
}

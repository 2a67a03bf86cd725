// The see-saw under the plaque, and the list of the parts that ride it.
import ../rules/see_saw { Rider, SeeSaw }
import ../rules/stance { Mount }

pub view Playground(mount: Mount) {
  live see_saw = SeeSaw(mount)
  live strongest = @see_saw.riders.map(rider => rider.pull()).max() else 0

  <section class="see-saw" aria-label="See-saw">
    <figure>
      <figcaption>{@see_saw.tilt.caption}</figcaption>
    </figure>
    <div>
      <ul>
        for rider in @see_saw.riders { <Pull rider={rider} strongest={@strongest}/> }
      </ul>
      <p class="muted">
        "Each bar is a part's pull: its weight times its distance from the pivot."
      </p>
    </div>
  </section>
}

// The strongest pull fills its row, and the others are drawn to that scale.
view Pull(rider: Rider, strongest: Int) {
  percent = if strongest == 0 { 0.0 } else { 100.0 * F64(rider.pull()) / F64(strongest) }

  <li class="side-{rider.side().name}">
    {rider.description()}
    <span class="pull" style.width="{percent.round_to(1)}%"></span>
  </li>
}

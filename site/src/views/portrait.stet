import ../drawing/camera { Extent }
import ../drawing/figure { Figure }
import ../rules/design { Design }
import ../rules/stance { mount }
import ./skeleton { Skeleton }

// A small picture of a skeleton by itself.
pub view Portrait(design: Design) {
  live figure = Figure(mount(design))
  live extent = Extent(@figure)

  <svg
    class="portrait"
    viewBox="{@extent.left} {-@extent.top} {@extent.right - @extent.left} {@extent.top}"
    aria-hidden="true"
  >
    <Skeleton figure={@figure}/>
  </svg>
}

// The picture of the mounted skeleton.
import ../drawing/camera { Camera, Extent, floor, height, width }
import ../drawing/figure { Figure }
import ../rules/stance { Mount }
import ./scenery { Floor, Room, Visitor }
import ./skeleton { Skeleton }

pub view Exhibit(mount: Mount) {
  live figure = Figure(mount)
  live extent = Extent(@figure)
  live camera = Camera(@extent)

  <svg class="exhibit" viewBox="0 0 {width} {height}" role="img" aria-label="The mounted skeleton">
    <Room/>
    <g transform="translate({@camera.hips} {floor}) scale({@camera.scale})">
      <Skeleton figure={@figure}/>
      <Visitor x={@extent.visitor_x()}/>
    </g>
    <Floor/>
  </svg>
}

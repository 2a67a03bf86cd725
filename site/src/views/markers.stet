// What the museum adds to the skeleton, in the picture's units.
import ../drawing/camera { Camera, floor, width }
import ../drawing/labels { Label }
import ../rules/point { Point, from_mm }
import ../rules/stance { Footing }

pub view Caption(label: Label) {
  <g class="caption">
    <line x1={label.start.x} y1={label.start.y} x2={label.target.x} y2={label.target.y}/>
    <circle cx={label.target.x} cy={label.target.y} r="3"/>
    <text class="title" x={label.place.x} y={label.place.y}>{label.title}</text>
    <text class="detail" x={label.place.x} y={label.place.y + 23.0}>{label.detail}</text>
  </g>
}

pub view NumberTag(number: Int, place: Point) {
  <g class="number-tag" transform="translate({place.x} {place.y})">
    <path d="M0-14L-12-34a21 21 0 1 1 24 0Z"/>
    <text y="-43">{number}</text>
  </g>
}

// The engineer's sign for a center of gravity, with a plumb line down to the floor. The sign can
// cover several small backbones, so it comes off with the labels.
pub view BalancePoint(place: Point, shows_sign: Bool) {
  <g class="balance" transform="translate({place.x} {place.y})">
    <path class="plumb-line" d="M0 0V{floor - place.y - 14.0}"/>
    <path d="M0 {floor - place.y}l-7-15h14Z"/>
    if shows_sign {
      <circle r="12"/>
      <path d="M0 0h12A12 12 0 0 0 0-12V12A12 12 0 0 1-12 0Z"/>
    }
  </g>
}

pub view Footprint(footing: Footing, camera: Camera) {
  live heel = camera.project(Point(from_mm(footing.heel()), 0.0)).x
  live toe = camera.project(Point(from_mm(footing.toe()), 0.0)).x

  <rect class="footprint" x={@heel} y={floor} width={@toe - @heel} height="14"/>
}

// The edge of the floor is striped in meters.
pub view Ruler(camera: Camera) {
  live meter = 100.0 * camera.scale

  <path
    class="stripes"
    d="M0 {floor + 7.0}H{width}"
    stroke-dasharray="{@meter}"
    stroke-dashoffset="-24"
  />
  <g class="ruler">
    <path d="M24 {floor + 106.0}v8h{@meter}v-8"/>
    <text x={32.0 + @meter} y={floor + 116.0}>"1 meter"</text>
  </g>
}

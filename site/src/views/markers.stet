// What the museum adds to the skeleton, in the picture's units.
import ../drawing/balance_sign { arrow_height, radius }
import ../drawing/camera { Camera, floor, width }
import ../drawing/labels { Label }
import ../rules/feet { Footing }
import ../rules/point { Point, from_mm }

pub view Caption(label: Label) {
  <g class="caption">
    <line x1={label.start.x} y1={label.start.y} x2={label.target.x} y2={label.target.y}/>
    <circle cx={label.target.x} cy={label.target.y} r="3"/>
    <text class="title" x={label.place.x} y={label.place.y}>{label.title}</text>
    <text class="detail" x={label.place.x} y={label.place.y + 23.0}>{label.detail}</text>
  </g>
}

pub view NumberTag(number: Int, place: Point) {
  <g class="number-tag" transform="translate({place.x} {place.y})">
    <path d="M0-14L-12-34a21 21 0 1 1 24 0Z"/>
    <text y="-43">{number}</text>
  </g>
}

// The engineer's sign for a center of gravity, with a plumb line down to the floor. The line runs
// through both the point and the sign, which may have slid along it.
pub view BalancePoint(place: Point, sign: Point?) {
  live top = min(place.y, sign?.y else place.y)

  <g class="balance">
    <path class="plumb-line" d="M{place.x} {@top}V{floor - arrow_height + 1.0}"/>
    <path d="M{place.x} {floor}l-7 {-arrow_height}h14Z"/>
    if sign is some(center) {
      <g transform="translate({center.x} {center.y})">
        <circle r={radius}/>
        <path d="M0 0h1A1 1 0 0 0 0-1V1A1 1 0 0 1-1 0Z" transform="scale({radius})"/>
      </g>
    }
  </g>
}

pub view Footprint(footing: Footing, camera: Camera) {
  live heel = camera.project(Point(from_mm(footing.heel()), 0.0)).x
  live toe = camera.project(Point(from_mm(footing.toe()), 0.0)).x

  <rect class="footprint" x={@heel} y={floor} width={@toe - @heel} height="14"/>
}

// The edge of the floor is striped in meters.
pub view Ruler(camera: Camera) {
  live meter = 100.0 * camera.scale

  <path
    class="stripes"
    d="M0 {floor + 7.0}H{width}"
    stroke-dasharray="{@meter}"
    stroke-dashoffset="-24"
  />
  <g class="ruler">
    <path d="M24 {floor + 106.0}v8h{@meter}v-8"/>
    <text x={32.0 + @meter} y={floor + 116.0}>"1 meter"</text>
  </g>
}

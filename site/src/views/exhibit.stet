// The picture of the mounted skeleton.
import ../drawing/balance_sign
import ../drawing/camera { Camera, Extent, floor, height, width }
import ../drawing/figure { Figure }
import ../drawing/labels
import ../drawing/posture { Posture }
import ../rules/stance { Mount }
import ../rules/words
import ./markers { BalancePoint, Caption, Footprint, NumberTag, Ruler }
import ./scenery { Floor, Room, Visitor }
import ./skeleton { Backbones, Flesh, OtherBones }

pub view Exhibit(mount: Mount, shows_flesh: Bool, shows_labels: Bool, lit: Size?, on.point: Size) {
  var posture = Posture(mount)
  live goal = Posture(mount)
  live figure = Figure.posed(mount, @posture)
  live extent = Extent(@figure)
  live camera = Camera(@extent)
  live in_centimeters = "translate({@camera.hips} {floor}) scale({@camera.scale})"
  live captions = labels.arrange(mount, @figure, @camera)
  live spoken = @captions.map(label => "{label.title}: {label.detail}.").join(" ")

  task settle {
    run while @posture != @goal

    if Window.matches_media("(prefers-reduced-motion: reduce)") {
      @posture = @goal
      return
    }

    var last_frame = await Window.next_frame()
    loop {
      now = await Window.next_frame()
      @posture = @posture.eased_toward(@goal, now - last_frame)
      last_frame = now
    }
  }

  <svg
    class="exhibit"
    viewBox="0 0 {width} {height}"
    role="img"
    aria-label="The mounted skeleton. {words.verdict(mount)}. {@spoken}"
  >
    <Room/>
    <g transform={@in_centimeters}>
      if shows_flesh { <Flesh figure={@figure}/> }
      <OtherBones figure={@figure} lit={lit} on.point={on.point(value)}/>
      <Visitor x={@extent.visitor_x()}/>
    </g>
    <Floor/>
    <Ruler camera={@camera}/>
    <Footprint footing={mount.hind_feet} camera={@camera}/>
    if mount.stance is :four_legs(fours) {
      <Footprint footing={fours.front_feet} camera={@camera}/>
    }
    for label in @captions if shows_labels { <Caption label={label}/> }
    <BalancePoint
      place={@camera.project(@figure.balance)}
      sign={if shows_labels { balance_sign.place(@figure, @camera) } else { none }}
    />
    // Only the number tag may come after the backbones, since anything there could hide a small
    // one.
    <g transform={@in_centimeters}>
      <Backbones figure={@figure} lit={lit} on.point={on.point(value)}/>
    </g>
    if lit is some(index) and @figure.backbones.get(index) is some(drawn) {
      <NumberTag number={index + 1} place={@camera.project(drawn.bone.center)}/>
    }
  </svg>
}

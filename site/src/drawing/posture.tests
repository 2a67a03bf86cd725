import ../rules/design { Design }
import ../rules/stance { mount }

// The claims about a figure at rest only apply once its posture is the mount's own.
test "any move ends exactly at its goal within a second" (from: Design, to: Design) {
  goal = Posture(mount(to))
  var posture = Posture(mount(from))
  for _ in 0..60 { posture = posture.eased_toward(goal, 1000.0 / 60.0) }
  expect posture == goal
}

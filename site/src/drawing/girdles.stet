// The hip bones and the shoulder blade, which join the legs to the body.
import ../rules/design { Design }
import ../rules/point { Point }
import ../rules/spine { Backbone, Pose, hip_socket }
import ./outline { Outline, ribbon }

// The ischium, the pubis and the ilium.
pub fn pelvis(design: Design, pose: Pose) -> List<Outline> {
  depth = design.chest_depth()
  half = 0.56 * design.length_of(:hips) / depth
  ischium = ribbon([
    (Point(0.0, 0.06), 0.22), (Point(-0.16, -0.12), 0.09), (Point(-0.3, -0.28), 0.05),
    (Point(-0.42, -0.38), 0.12),
  ])
  pubis = ribbon([
    (Point(0.04, 0.06), 0.22), (Point(0.16, -0.16), 0.08), (Point(0.22, -0.52), 0.06),
    (Point(0.24, -0.62), 0.3),
  ])
  ilium: Outline = [
    Point(half + 0.06, 0.3), Point(half, 0.02), Point(0.16, 0.06), Point(0.12, -0.1),
    Point(-0.12, -0.1), Point(-0.16, 0.04), Point(-half, 0.02), Point(-half - 0.06, 0.28),
    Point(-0.7 * half, 0.48), Point(0.7 * half, 0.54),
  ]
  [ischium, pubis, ilium].map(
    bone => bone.map(point => hip_socket(pose) + point.turned(pose.tilt) * depth)
  )
}

// It slants up and back across the ribs, from the shoulder toward this backbone.
pub fn shoulder_blade(socket: Point, toward: Backbone, width: F64) -> Outline {
  widths = [(-0.14, 1.5), (0.06, 2.0), (0.3, 0.7), (0.62, 0.9), (0.76, 1.5)]
  ribbon(widths.map(((share, scale)) => (socket.toward(toward.center, share), scale * width)))
}

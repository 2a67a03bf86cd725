// The outline of the flesh, from the same slices and cones that were weighed.
import ../rules/design { Design }
import ../rules/flesh { depth_at, haunch }
import ./figure { Figure }
import ./limbs { DrawnLeg }
import ./outline { Outline, ribbon }

pub fn outlines(figure: Figure) -> List<Outline> {
  figure.legs().map(drawn => leg(figure.design, drawn)) + [body(figure)]
}

fn body(figure: Figure) -> Outline {
  bones = figure.backbones.map(drawn => drawn.bone)
  top = bones.map(bone => bone.offset(0.0, 0.25 * depth_at(figure.design, bone)))
  underside = bones.map(bone => bone.offset(0.0, -0.75 * depth_at(figure.design, bone)))
  last = bones[bones.size - 1]
  head = [figure.skull.offset(0.3, -0.3), figure.skull.offset(0.2, 0.3)]
  top + [last.offset(-last.length, 0.0)] + underside.reversed() + head
}

// The cone is padded where it would be thinner than the bones inside it.
fn leg(design: Design, drawn: DrawnLeg) -> Outline {
  length = if drawn.leg.pair == :hind { design.hind_leg_length } else { design.front_leg_length }
  (top, bone) = (haunch(design, length), drawn.leg.thickness)
  stops = [
    (drawn.knee.toward(drawn.leg.socket, 1.2), 1.0),
    (drawn.knee.toward(drawn.leg.socket, 0.4), 0.9),
    (drawn.knee, 0.7),
    (drawn.knee.toward(drawn.ankle, 0.35), 0.6),
    (drawn.knee.toward(drawn.ankle, 0.8), 0.3),
    (drawn.ankle, 0.3),
    (drawn.ankle.toward(drawn.ball, 0.7), 0.25),
    (drawn.ankle.toward(drawn.ball, 1.3), 0.25),
  ]
  ribbon(stops.map(((place, share)) => (place, max(share * top, 2.3 * bone))))
}

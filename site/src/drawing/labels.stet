// Chooses the picture's labels, and spaces them out in a row above the skeleton and a row below.
import ../rules/balance { Part, weight_of }
import ../rules/design { Region }
import ../rules/point { Point }
import ../rules/stance { Legs, Mount, lumps_of }
import ../rules/words
import ./camera { Camera, Extent, floor, visitor_height, width }
import ./figure { Figure }
import ./limbs { DrawnLeg }

// Each label has this much of its row to itself. A row that has a long detail, such as "front of
// the hind feet", needs more in the large type of a small screen.
fn label_width(notes: [Note]) -> F64 {
  if notes.any(note => note.detail.size > 20) { 230.0 } else { 168.0 }
}

// A note points at a place on the skeleton.
data Note { title: Text, detail: Text, target: Point }

// A label's places are in the picture's units. Its line starts at `start`.
pub data Label { key title: Text, detail: Text, place: Point, start: Point, target: Point }

pub fn arrange(mount: Mount, figure: Figure, camera: Camera) -> List<Label> {
  extent = Extent(figure)
  top = max(camera.project(Point(0.0, extent.top)).y - 85.0, 36.0)
  row(notes_above(mount, figure), camera, top, top + 32.0)
    + row(notes_below(mount, figure, extent), camera, floor + 62.0, floor + 38.0)
}

fn notes_above(mount: Mount, figure: Figure) -> List<Note> {
  design = mount.design
  var notes = Region.all.map(region => region_note(figure, region))
  notes.push(weight_note("Skull", mount, :skull, figure.skull.offset(0.6, 0.1)))
  if figure.armor.get(figure.armor.size / 2) is some(piece) {
    notes.push(weight_note(design.armor.label, mount, :armor, piece.offset(0.0, 0.65)))
  }

  if design.tail_tip != :plain {
    notes.push(
      weight_note(design.tail_tip.label, mount, :tail_tip, figure.tail_tip.offset(-0.3, 0.1))
    )
  }

  notes
}

fn notes_below(mount: Mount, figure: Figure, extent: Extent) -> List<Note> {
  claim never panics

  // There's always a rib for its label to point at.
  prove any drawn in figure.backbones { drawn.bone.region == :back }
  ribs = figure.backbones.filter_map(drawn => drawn.ribs)
  [
    leg_note("Thigh bone", mount.hind_legs, figure.hind.near),
    leg_note("Arm bone", mount.front_legs, figure.front.near),
    Note {
      title: "Balance point",
      detail: words.balance_place(mount),
      target: Point(figure.balance.x, 0.0),
    },
    Note { title: "Ribs", detail: "{ribs.size} pairs", target: ribs[ribs.size / 3].near.tip },
    Note {
      title: "Visitor",
      detail: "{words.meters(visitor_height)} tall",
      target: Point(extent.visitor_x(), 0.0),
    },
  ]
}

// The backbones are painted over the labels, so the dot goes on the edge of one, where it shows.
fn region_note(figure: Figure, region: Region) -> Note {
  bones = figure.backbones.filter(drawn => drawn.bone.region == region)
  Note { title: region.label, detail: "{bones.size} bones", target: bones[bones.size / 2].crest() }
}

fn weight_note(title: Str, mount: Mount, part: Part, target: Point) -> Note {
  lumps = lumps_of(mount.design, mount.pose).filter(lump => lump.part == part)
  Note { title, detail: words.kilograms(weight_of(lumps)), target }
}

fn leg_note(title: Str, legs: Legs, drawn: DrawnLeg) -> Note {
  Note {
    title,
    detail: words.thickness(legs.thickness),
    target: drawn.leg.socket.toward(drawn.knee, 0.5),
  }
}

fn row(notes: [Note], camera: Camera, text_y: F64, line_y: F64) -> List<Label> {
  sorted = notes.sorted_by(note => note.target.x)
  places = spread(sorted.map(note => camera.project(note.target).x), label_width(notes))
  List.filled_by(sorted.size, i => Label {
    title: sorted[i].title,
    detail: sorted[i].detail,
    place: Point(places[i], text_y),
    start: Point(places[i], line_y),
    target: camera.project(sorted[i].target),
  })
}

// Pushing a crowd of labels to the right, and then to the left, gives two ways to part them.
// Halfway between the two, the crowd stays centered on what it points at.
fn spread(wanted: [F64], room: F64) -> List<F64> {
  rightward = push_left(push_right(wanted, room), room)
  leftward = push_right(push_left(wanted, room), room)
  List.filled_by(wanted.size, i => (rightward[i] + leftward[i]) / 2.0)
}

fn push_right(places: [F64], room: F64) -> List<F64> {
  claim result.size == places.size

  var pushed = List<F64>()
  for place in places {
    pushed.push(max(place, (pushed.last() else (-0.5 * room)) + room))
  }

  pushed
}

fn push_left(places: [F64], room: F64) -> List<F64> { mirrored(push_right(mirrored(places), room)) }

fn mirrored(places: [F64]) -> List<F64> { places.reversed().map(x => width - x) }

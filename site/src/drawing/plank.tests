import ../rules/design { Design }
import ../rules/point { Point }
import ../rules/see_saw { SeeSaw }
import ../rules/stance { mount }

test "on any see-saw, each crate is at its part's place, clear of the others and in the picture" (
  design: Design,
) {
  see_saw = SeeSaw(mount(design))
  crates = stack(see_saw.riders)
  expect crates.map(it => it.rider.name).sorted() == see_saw.riders.map(it => it.name).sorted()

  outermost = crates.max_by(it => it.x.abs()) else panic("the plank is empty")
  scale = outermost.x / F64(outermost.rider.ahead)
  expect scale > 0.0 and outermost.x.abs() < half_length
  for i, a in crates {
    expect a.x.is_near(scale * F64(a.rider.ahead), 1e-6) and a.bottom > 0.0
    for b in crates[..i] {
      is_beside = (a.x - b.x).abs() > (a.width + b.width) / 2.0
      expect is_beside or a.bottom > b.top() or b.bottom > a.top()
    }

    for side in [-0.5, 0.5] {
      corner = Point(a.x + side * a.width, a.top()).turned(-turn(see_saw.tilt))
      expect corner.x.abs() < half_width and corner.y < headroom(crates)
    }
  }
}

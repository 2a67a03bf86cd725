import ../rules/design { Design }
import ../rules/stance { mount }

test "the skeleton and the visitor are always in the picture" (design: Design) {
  drawn = Figure(mount(design))
  extent = Extent(drawn)
  for point in drawn.extremes() + [Point(extent.visitor_x(), visitor_height)] {
    seen = Camera(extent).project(point)
    expect 49.0 < seen.x < 1151.0 and 99.0 < seen.y <= 530.0
  }
}

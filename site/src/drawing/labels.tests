import ../rules/design { Design }
import ../rules/stance

test "a crowd of labels parts around its middle, and a lone one stays put" {
  expect spread([400.0, 400.0, 400.0, 1000.0], 168.0) == [242.0, 410.0, 578.0, 1000.0]
}

test "labels never overlap or leave the picture" (design: Design) {
  beast = stance.mount(design)
  drawn = Figure(beast)
  labels = arrange(beast, drawn, Camera(Extent(drawn)))
  for i, label in labels {
    expect 83.0 < label.place.x < 1117.0 and 30.0 < label.place.y < 630.0
    for other in labels[..i] {
      expect other.place.y != label.place.y or (other.place.x - label.place.x).abs() > 167.0
    }
  }
}

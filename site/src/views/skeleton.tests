// These read the painted paths, and not the values that they were painted from.
import test_tabs { BoundingBox, BrowserTab, css, open_tab, wait }
import ../helpers {
  idea, is_inside, is_within, long_tailed_runner, middle, open_with, stretch_the_neck,
}
import ../rules/design { Design }
import ../rules/point { Point }

with test_tabs

// The places that a path passes through, starting where the pen goes down.
fn places_on(tab: BrowserTab, selector: Str) -> List<Point> {
  text = tab.attribute(css(selector), "d") else panic("{selector} has no path")
  text.replace("M", "").replace("Z", "").split('Q').list().map(curve => {
    [y, x, ..] = curve.words().list().filter_map(it => it.to_float()).reversed()
      else panic("a curve has no end")
    Point(x, y)
  })
}

fn expect_each_rib_on_its_own_backbone(tab: BrowserTab, picture: Str, pairs: Size) {
  expect tab.count(css("{picture} .rib")) == 2 * pairs
  groups = List.filled_by(pairs, i => "{picture} .in-neck" + " + .in-back".repeat(i + 1))
  rings = groups.map(group => places_on(tab, "{group} > .vertebra"))
  for own in 0..pairs {
    pair = "{picture} .skull" + " + .rib-pair".repeat(own + 1)
    for rib in [".rib.far", ".rib:not(.far)"] {
      start = places_on(tab, "{pair} > {rib}")[0]
      for i, ring in rings { expect is_inside(start, ring) == (i == own) }
    }
  }
}

test "any design is painted with its backbones, and each rib starts in its own" (design: Design) {
  set_time_limit(5m)
  tab = open_with(design)
  expect ["neck", "back", "hips", "tail"].map(
    name => tab.count(css(".exhibit .in-{name} > .vertebra"))
  ) == [design.neck_bones, design.back_bones, design.hip_bones, design.tail_bones]
  expect_each_rib_on_its_own_backbone(tab, ".exhibit", design.back_bones)
}

test "the ribs stay on their backbones partway through a move, and in the hall" {
  tab = open_tab("/")
  stretch_the_neck(tab)
  wait(70ms)
  expect_each_rib_on_its_own_backbone(tab, ".exhibit", 12)
  tab.click("Add to my hall")
  expect_each_rib_on_its_own_backbone(tab, ".gallery", 12)
}

test "every backbone is painted in a place of its own, from the head to the tail" {
  boxes = open_tab("/").bounding_boxes(css(".exhibit .vertebra"))
  expect boxes.size == 60 and boxes.all(box => box.width > 2.0 and box.height > 2.0)
  for i in 1..boxes.size {
    expect boxes[i].x + boxes[i].width < boxes[i - 1].x + boxes[i - 1].width
  }
}

fn bones_in(tab: BrowserTab, region: Str, count: Size) -> List<List<Point>> {
  List.filled_by(
    count,
    i => places_on(tab, ".exhibit {region}:not({region} + *){" + {region}".repeat(i)} > .vertebra"),
  )
}

test "a post reaches the long, sloping bone that it holds up" {
  tab = open_with(Design {
    skull: :grazer,
    armor: :plates,
    skull_length: 102,
    neck_bones: 6,
    neck_bone_length: 60,
    back_bones: 17,
    back_bone_length: 10,
    hip_bones: 3,
    rib_length: 40,
    tail_bones: 6,
    tail_bone_length: 29,
    hind_leg_length: 80,
    front_leg_length: 50,
  })

  post = tab.attribute(css(".post"), "d") else panic("there's no post")
  [x, y] =
    post[1..].cut('V').0.words().list().filter_map(it => it.to_float()) else panic("it has no top")
  expect bones_in(tab, ".in-neck", 6).any(bone => is_inside(Point(x, y), bone))
}

test "a squatting beast's leg doesn't hide the backbones that it lies along" {
  tab = open_with(Design {
    skull: :fisher,
    tail_tip: :spiked,
    skull_length: 30,
    neck_bones: 10,
    neck_bone_length: 8,
    back_bones: 9,
    back_bone_length: 10,
    hip_bones: 6,
    rib_length: 40,
    tail_bones: 58,
    tail_bone_length: 30,
    hind_leg_length: 400,
    front_leg_length: 50,
  })

  leg = [9, 10, 11].map(n => places_on(tab, ".exhibit .near .leg-hind > :nth-child({n})"))
  bones = bones_in(tab, ".in-neck", 10) + bones_in(tab, ".in-back", 9)
  expect bones.any(bone => bone.all(place => leg.any(ring => is_inside(place, ring))))

  // Whatever comes later is painted on top.
  expect tab.count(css(".exhibit :has(.near) ~ * :is(.in-neck, .in-back) > .vertebra"))
    == bones.size
}

// Counts the backbones that lie within a shape that's painted later. A label's line is too thin to
// hide one.
fn hidden_backbones(tab: BrowserTab) -> Int {
  later = ".exhibit :is(.backbone, :has(.backbone)) ~ :not(.backbone)"
  on_top = css(":is({later}, {later} *):not(g, line)")
  if tab.count(on_top) == 0 { return 0 }

  shapes = tab.bounding_boxes(on_top)
  tab.bounding_boxes(css(".exhibit .vertebra")).count(bone => shapes.any(it => is_within(bone, it)))
}

// It's whole, on its plumb line, and above the floor. No backbone touches it, over or under.
fn expect_the_sign_in_plain_sight(tab: BrowserTab) {
  sign = tab.bounding_box(css(".balance circle"))
  center = middle(sign)
  line = tab.bounding_box(css(".plumb-line"))
  expect center.x.is_near(middle(line).x, 0.1)
  expect line.y - 0.1 < center.y < line.y + line.height + 0.1
  expect is_within(sign, tab.bounding_box(css(".exhibit")))
  expect not tab.bounding_boxes(css(".exhibit .vertebra")).any(bone => bone.overlaps(sign))
}

const balanced_on_its_spine = Design {
  skull: :crested,
  tail_tip: :spiked,
  skull_length: 59,
  neck_bones: 20,
  neck_bone_length: 59,
  back_bones: 11,
  back_bone_length: 10,
  rib_length: 111,
  tail_bones: 30,
  tail_bone_length: 27,
  hind_leg_length: 131,
  front_leg_length: 333,
}

test "neither the balance sign nor a label's dot hides small backbones" {
  (design, count) = each((balanced_on_its_spine, 66), (long_tailed_runner, 80))
  tab = open_with(design)
  expect tab.count(css(".exhibit .vertebra")) == count and hidden_backbones(tab) == 0
  expect_the_sign_in_plain_sight(tab)
  tab.click("Labels")
  expect hidden_backbones(tab) == 0 and tab.count(css(".balance circle")) == 0
}

test "the sign keeps clear of a spine that it would only graze" {
  expect_the_sign_in_plain_sight(open_with(Design {
    skull: :grazer,
    armor: :studs,
    tail_tip: :club,
    skull_length: 36,
    neck_bones: 20,
    neck_bone_length: 49,
    back_bones: 18,
    back_bone_length: 10,
    hip_bones: 3,
    rib_length: 58,
    tail_bones: 54,
    tail_bone_length: 30,
    hind_leg_length: 188,
    front_leg_length: 50,
  }))
}

test "any design shows each backbone and the sign, with labels and flesh or without" (
  design: Design,
) {
  set_time_limit(10m)
  tab = open_with(design)
  tab.click("Flesh")
  expect hidden_backbones(tab) == 0
  expect_the_sign_in_plain_sight(tab)
  tab.click("Labels")
  expect hidden_backbones(tab) == 0
}

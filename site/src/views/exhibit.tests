import test_tabs { BoundingBox, BrowserTab, css, open_tab, wait }
import ../helpers {
  idea, long_tailed, middle, on_its_toes, open_with, skeleton_size, squatter, stretch_the_neck,
}
import ../rules/design { Design }

with test_tabs

fn detail(tab: BrowserTab, title: Str) -> Text {
  at = tab.texts(css(".caption .title")).find_where(it => it == title) else return "no label"
  tab.texts(css(".caption .detail"))[at]
}

test "the labels count the bones" {
  tab = open_tab("/")
  tab.type("Tail bones", "41")
  expect ["Neck", "Back", "Hips", "Tail", "Ribs"].map(title => detail(tab, title))
    == ["9 bones", "12 bones", "5 bones", "41 bones", "12 pairs"]
}

// The skull is 280 kg × 1.5³, and the club is 350 kg × (0.45 × 1.5)³.
test "the labels weigh the parts" {
  tab = open_tab("/")
  expect detail(tab, "Club") == "no label"
  for step in ["Parts", "Horned", "Club"] { tab.click(step) }
  expect detail(tab, "Skull") == "945 kg" and detail(tab, "Club") == "108 kg"
}

// Each thickness in millimeters is the square root of the grams that the pair is built for,
// over 180. With the long neck, that's half of 7,495 kg for the thighs.
test "the bones that take the weight get thicker" {
  tab = open_tab("/")
  expect detail(tab, "Thigh bone") == "19.3 cm thick" and detail(tab, "Arm bone") == "3.4 cm thick"
  stretch_the_neck(tab)
  expect detail(tab, "Thigh bone") == "14.5 cm thick" and detail(tab, "Arm bone") == "16.5 cm thick"
}

fn plumb_line(tab: BrowserTab) -> F64 { middle(tab.bounding_box(css(".balance circle"))).x }

test "on two legs, the plumb line falls on the hind feet as they're drawn" {
  tab = open_tab("/")
  feet = tab.bounding_box(css(".footprint"))
  plumb = plumb_line(tab)
  expect feet.x < plumb < feet.x + feet.width
  toes =
    tab.bounding_boxes(css(".exhibit .leg-hind path")).filter(it => it.y + it.height > feet.y - 5.0)
  expect toes.any(it => it.x <= plumb <= it.x + it.width)
}

test "on four legs, the plumb line falls between the two footprints, as its label says" {
  tab = open_tab("/")
  expect detail(tab, "Balance point") == "over the hind feet"
  stretch_the_neck(tab)
  wait(1s)
  feet = tab.bounding_boxes(css(".footprint"))
  expect feet[0].x + feet[0].width < plumb_line(tab) < feet[1].x
  expect detail(tab, "Balance point") == "between the feet"
}

test "a plumb line that falls on the front footprint is labeled so, and needs no post" {
  tab = open_with(Design { neck_bones: 20, neck_bone_length: 44 })
  hands = tab.bounding_boxes(css(".footprint"))[1]
  expect hands.x < plumb_line(tab) < hands.x + hands.width
  expect detail(tab, "Balance point") == "over the front feet" and tab.count(css(".post")) == 0
}

fn open_stretched(neck_bones: Int, neck_bone_length: Int, tail_bones: Int) -> BrowserTab {
  tab = open_tab("/")
  tab.type("Neck bones", "{neck_bones}")
  tab.type("Length of each neck bone", "{neck_bone_length}")
  tab.type("Tail bones", "{tail_bones}")
  tab
}

test "a point on the front heels is over the front feet, and one a millimeter short isn't" {
  short = open_stretched(17, 46, 30)
  expect detail(short, "Balance point") == "between the feet"
  expect short.texts(css(".load b")) == ["508 kg", "7,264 kg"]
  on_them = open_stretched(18, 46, 34)
  expect detail(on_them, "Balance point") == "over the front feet"
  expect on_them.texts(css(".load b")) == ["519 kg", "7,500 kg"]
}

test "a point on the front toes needs no post, and one a millimeter beyond them does" {
  on_them = open_stretched(17, 59, 36)
  expect detail(on_them, "Balance point") == "over the front feet"
  expect on_them.count(css(".post")) == 0 and not on_them.has_text(css(".reason"), "post")
  expect on_them.texts(css(".load"))[1] == "Front legs carry 8,440 kg"
  beyond = open_stretched(18, 52, 30)
  expect detail(beyond, "Balance point") == "past the feet" and beyond.count(css(".post")) == 1
  expect beyond.has_text(css(".reason"), "It would still tip forward, so a red post props it up.")
}

const needs_the_middle = "Two legs need it over the middle of the hind feet."

const on_its_heels = Design { ..idea("Plate back"), back_bones: 13, tail_bones: 60 }

test "on four legs, a point on the back of the hind feet is labeled so, and explained" {
  tab = open_with(on_its_heels)
  expect tab.is_visible("Stands on four legs") and tab.count(css(".post")) == 0
  expect ["Balance point", "Thigh bone", "Arm bone"].map(title => detail(tab, title))
    == ["back of the hind feet", "18.5 cm thick", "9.3 cm thick"]
  expect tab.has_text(css(".reason"), "is 3 cm too far back for two legs")
  expect tab.has_text(css(".reason"), needs_the_middle)
}

test "on four legs, a point on the front of the hind feet is labeled so, and explained" {
  tab = open_with(on_its_toes)
  expect tab.is_visible("Stands on four legs")
  expect ["Balance point", "Thigh bone"].map(title => detail(tab, title))
    == ["front of the hind feet", "6.9 cm thick"]
  expect tab.has_text(css(".reason"), "is 2 cm too far forward for two legs")
  expect tab.has_text(css(".reason"), needs_the_middle)
  expect tab.texts(css(".load b, .least-share"))
    == ["129 kg", "417 kg", "Its hind legs are still built for half its weight."]
}

test "hind feet that reach past the front ones carry a beast that balances there" {
  tab = open_with(squatter)
  expect tab.is_visible("Stands on four legs") and tab.count(css(".post")) == 0
  expect tab.texts(css(".load, .least-share")) == [
    "Hind legs carry 2,855 kg",
    "Front legs carry nothing",
    "Its front legs are still built for a quarter of its weight.",
  ]
  expect ["Balance point", "Thigh bone", "Arm bone"].map(title => detail(tab, title))
    == ["front of the hind feet", "12.6 cm thick", "6.3 cm thick"]
}

test "a beast that balances past all its feet still has its weight on the front ones" {
  tab = open_with(Design { neck_bones: 20, neck_bone_length: 60 })
  expect detail(tab, "Balance point") == "past the feet" and tab.count(css(".post")) == 1
  expect tab.texts(css(".load")) == ["Hind legs carry nothing", "Front legs carry 8,747 kg"]
}

test "those long labels keep clear of their neighbors and the picture's edges, on any screen" {
  tab = open_with(each(on_its_heels, on_its_toes))
  for window_width in [360, 1000, 1280] {
    tab.resize(window_width, 800)
    picture = tab.bounding_box(css(".exhibit"))
    below = tab.count(css(".caption")) - 5
    var edge = picture.x
    for words in tab.bounding_boxes(css(".caption .detail"))[below..] {
      // That's two or three spaces of their type.
      expect words.x - edge > picture.width / 80.0
      edge = words.x + words.width
    }

    expect edge < picture.x + picture.width
  }
}

test "a beast whose point is behind its feet isn't told about their middle" {
  tab = open_with(long_tailed)
  expect detail(tab, "Balance point") == "behind the feet" and tab.count(css(".post")) == 1
  expect tab.has_text(css(".reason"), "too far back") and not tab.has_text(css(".reason"), "middle")
}

const barely_tail_heavy = Design {
  skull: :crested,
  armor: :spikes,
  tail_tip: :mace,
  skull_length: 114,
  neck_bones: 8,
  neck_bone_length: 16,
  back_bones: 10,
  back_bone_length: 23,
  hip_bones: 6,
  rib_length: 190,
  tail_bones: 35,
  tail_bone_length: 23,
  hind_leg_length: 327,
  front_leg_length: 135,
}

const barely_front_heavy = Design {
  skull: :domed,
  armor: :plates,
  tail_tip: :club,
  skull_length: 163,
  neck_bones: 4,
  neck_bone_length: 57,
  back_bones: 10,
  back_bone_length: 27,
  hip_bones: 4,
  rib_length: 40,
  tail_bones: 15,
  tail_bone_length: 22,
  hind_leg_length: 154,
  front_leg_length: 400,
}

test "a plumb line that falls on a far foot is labeled as on those feet, and needs no post" {
  (design, pair, label) = each(
    (barely_tail_heavy, "hind", "back of the hind feet"),
    (barely_front_heavy, "front", "over the front feet"),
  )

  tab = open_with(design)
  plumb = plumb_line(tab)
  toes = tab.bounding_boxes(css(".exhibit .far .leg-{pair} > :nth-child(-n + 6)"))
  expect toes.any(it => it.x < plumb < it.x + it.width)
  expect detail(tab, "Balance point") == label and tab.count(css(".post")) == 0
}

test "a plumb line behind the feet is labeled so, and a post runs from the floor to the tail" {
  tab = open_with(Design { ..long_tailed, tail_tip: :mace })
  feet = tab.bounding_boxes(css(".footprint"))[0]
  post = tab.bounding_box(css(".post"))
  expect middle(post).x < plumb_line(tab) < feet.x
  expect detail(tab, "Balance point") == "behind the feet"
  expect (post.y + post.height).is_near(feet.y, 3.0)
  expect holds_up(tab, post, ".in-tail")
}

fn holds_up(tab: BrowserTab, post: BoundingBox, region: Str) -> Bool {
  tab.bounding_boxes(css(".exhibit {region} > .vertebra")).any(bone => {
    bone.x <= middle(post).x <= bone.x + bone.width and bone.y <= post.y <= bone.y + bone.height
  })
}

test "the hands are in the air on two legs, and every foot is on its footprint on four" {
  tab = open_tab("/")
  ground = tab.bounding_box(css(".footprint")).y
  arms = tab.bounding_boxes(css(".exhibit .leg-front"))
  expect arms.size == 2 and arms.all(arm => arm.y + arm.height < ground - 50.0)

  stretch_the_neck(tab)
  wait(1s)
  footprints = tab.bounding_boxes(css(".footprint"))
  for i, pair in ["hind", "front"] {
    just_above = BoundingBox { ..footprints[i], y: footprints[i].y - 3.0 }
    for side in ["near", "far"] {
      bones = tab.bounding_boxes(css(".exhibit .{side} .leg-{pair} path"))
      expect bones.any(bone => bone.overlaps(just_above))
    }
  }
}

test "the visitor, the ruler and the skeleton are at one scale" {
  tab = open_tab("/")
  meter = tab.bounding_box(css(".ruler path")).width
  expect (tab.bounding_box(css(".exhibit .visitor")).height / meter).is_near(1.4, 0.03)
  (length, tallness) = skeleton_size(tab)
  expect (length / meter).is_near(11.8, 0.1)
  expect (tallness / meter).is_near(4.2, 0.1)
}

test "a post appears only under a beast that needs one" {
  tab = open_tab("/")
  stretch_the_neck(tab)
  expect tab.count(css(".post")) == 0
  tab.type("Neck bones", "20")
  tab.type("Tail bones", "6")
  wait(1s)
  expect tab.bounding_box(css(".post")).x > tab.bounding_box(css(".balance circle")).x
  expect detail(tab, "Balance point") == "past the feet"
  expect holds_up(tab, tab.bounding_box(css(".post")), ".in-neck")
}

fn arm_bone(tab: BrowserTab) -> Text? {
  tab.attribute(css(".exhibit .near .leg-front > :last-child"), "d")
}

test "a beast lowers itself gradually, and ends just as a fresh page would draw it" {
  tab = open_tab("/")
  stretch_the_neck(tab)
  wait(100ms)
  partway = arm_bone(tab)
  wait(1s)
  settled = arm_bone(tab)
  tab.reload()
  expect partway != settled and settled == arm_bone(tab)
}

test "a beast that's interrupted on its way down gets back up" {
  tab = open_tab("/")
  upright = arm_bone(tab)
  stretch_the_neck(tab)
  wait(100ms)
  for step in ["Ideas", "Big hunter"] { tab.click(step) }
  wait(1s)
  expect arm_bone(tab) == upright
}

test "with reduced motion, the stance changes at once" {
  tab = open_tab("/")
  tab.set_reduced_motion(true)
  stretch_the_neck(tab)
  at_once = arm_bone(tab)
  wait(1s)
  expect arm_bone(tab) == at_once
}

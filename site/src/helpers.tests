import json
import test_tabs { BoundingBox, BrowserTab, TabStorageArea, css, open_blank_tab, open_tab }
import ./rules/design { Design }
import ./rules/examples
import ./rules/point { Point }

pub fn idea(label: Str) -> Design {
  examples.all.first_where(it => it.label == label)?.design else panic("there's no such idea")
}

// It squats so low that its hind toes reach past its front ones.
pub const squatter = Design {
  skull: :horned,
  skull_length: 180,
  neck_bones: 4,
  neck_bone_length: 8,
  back_bones: 9,
  back_bone_length: 10,
  hip_bones: 3,
  rib_length: 40,
  tail_bones: 60,
  tail_bone_length: 6,
  hind_leg_length: 400,
  front_leg_length: 50,
}

// It has Big hunter's body and the longest tail there is, so it tips backward and needs a post.
pub const long_tailed = Design { tail_bones: 60, tail_bone_length: 30 }

// Its tail makes the picture so wide that its other backbones are tiny.
pub const long_tailed_runner = Design {
  ..idea("Little runner"),
  tail_bones: 60,
  tail_bone_length: 30,
}

// It's on four legs, with its balance point on the front of its hind feet.
pub const on_its_toes = Design {
  ..idea("Little runner"),
  skull_length: 110,
  neck_bones: 20,
  hind_leg_length: 221,
}

// Opens the page as a child would find it who had left this beast on the bench. That goes by an
// earlier version's save, since a test can't write to :unsent before the page has loaded.
pub fn open_with(design: Design) -> BrowserTab {
  tab = open_blank_tab()
  tab.store(:local, "bench", json.encode(design))
  tab.visit("/")
  tab
}

pub fn choose(tab: BrowserTab, label: Str) {
  for step in ["Ideas", label, "Stretch"] { tab.click(step) }
}

pub fn keep_as(tab: BrowserTab, name: Str) {
  tab.type("Name your beast", name)
  tab.press_in("Name your beast", "enter")
}

pub fn names(tab: BrowserTab) -> List<Text> { tab.texts(css(".gallery h3")) }

// Each beast in the hall, with its length and weight.
pub fn signs(tab: BrowserTab) -> List<Text> {
  sizes = tab.texts(css(".sign p"))
  var found = List<Text>()
  for i, name in names(tab) { found.push("{name}: {sizes[i]}") }
  found
}

pub fn put_back_buttons(tab: BrowserTab) -> List<Text> { tab.texts(css(".away button")) }

pub fn open_with_two_beasts() -> BrowserTab {
  tab = open_tab("/")
  keep_as(tab, "Chomper")
  stretch_the_neck(tab)
  keep_as(tab, "Noodle")
  tab
}

pub const tru = "Tru: 9.4 m long, 4,612 kg"
pub const old_ada = "Ada: 9.6 m long, 5,388 kg"

// Leaves two beasts in the hall, and the child working on Ada.
pub fn open_ada() -> BrowserTab {
  tab = open_with(idea("Plate back"))
  keep_as(tab, "Ada")
  choose(tab, "Trumpeter")
  keep_as(tab, "Tru")
  choose(tab, "Big hunter")
  tab.click("Open Ada")
  expect signs(tab) == [tru, old_ada]
  tab
}

// This is enough to tip the first beast onto four legs.
pub fn stretch_the_neck(tab: BrowserTab) {
  tab.type("Neck bones", "14")
  tab.type("Length of each neck bone", "40")
}

// This turns the first beast into `long_tailed`.
pub fn stretch_the_tail(tab: BrowserTab) {
  tab.type("Tail bones", "{long_tailed.tail_bones}")
  tab.type("Length of each tail bone", "{long_tailed.tail_bone_length}")
}

// Presses the mouse's button on a slider and moves along it, by shares of its width. The button
// stays down until `tab.pointer_up()`.
pub fn drag_mouse(tab: BrowserTab, slider: Str, from: F64, stops: [F64]) {
  width = tab.bounding_box(slider).width
  tab.point_at(slider, from * width, 15.0)
  tab.pointer_down()
  for share in stops { tab.point_at(slider, share * width, 15.0) }
}

pub fn see_saw_caption(tab: BrowserTab) -> Text { tab.texts(css(".see-saw figcaption")).join("") }

// A browser that's killed can lose its last minute of saves, in every area but :unsent.
pub fn crash_and_reopen(tab: BrowserTab) {
  for area in TabStorageArea.all {
    if area == :unsent { continue }
    for key in tab.stored_keys(area) { tab.store(area, key, none, is_heard: false) }
  }

  tab.reload()
}

// The skeleton's width and height in pixels. Its backbones are painted apart from its other bones.
pub fn skeleton_size(tab: BrowserTab) -> (F64, F64) {
  [a, b] = tab.bounding_boxes(css(".exhibit .bones")) else panic("it isn't in two parts")
  width = max(a.x + a.width, b.x + b.width) - min(a.x, b.x)
  height = max(a.y + a.height, b.y + b.height) - min(a.y, b.y)
  (width, height)
}

pub fn screen_of(width: Int, height: Int) -> BoundingBox {
  BoundingBox { x: 0.0, y: 0.0, width: F64(width), height: F64(height) }
}

pub fn middle(box: BoundingBox) -> Point {
  Point(box.x + box.width / 2.0, box.y + box.height / 2.0)
}

// The inner box may stick out by `slack` pixels, on the right or at the bottom.
pub fn is_within(inner: BoundingBox, outer: BoundingBox, slack: F64 = 0.0) -> Bool {
  outer.x <= inner.x
    and inner.x + inner.width <= outer.x + outer.width + slack
    and outer.y <= inner.y
    and inner.y + inner.height <= outer.y + outer.height + slack
}

// A ray from inside a closed ring crosses it an odd number of times.
pub fn is_inside(point: Point, ring: [Point]) -> Bool {
  var crossings = 0
  for i in 1..ring.size {
    (a, b) = (ring[i - 1], ring[i])
    if (a.y > point.y) == (b.y > point.y) { continue }
    if point.x < a.x + (b.x - a.x) * (point.y - a.y) / (b.y - a.y) { crossings += 1 }
  }

  crossings % 2 == 1
}

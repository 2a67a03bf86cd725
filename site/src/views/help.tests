import json
import test_tabs { BoundingBox, BrowserTab, css, open_tab, wait }
import ../helpers { idea, is_within, long_tailed, open_with, see_saw_caption }
import ../rules/drawers { page_order }

with test_tabs

const help = "Help it stand on two legs"

fn offers(tab: BrowserTab) -> List<Text> { tab.texts(css(".offer")) }

fn ask(tab: BrowserTab) -> List<Text> {
  tab.click(help)
  wait(1s)
  offers(tab)
}

test "an offer stands Plate back up, as one step of Undo, and leaves the hall alone" {
  tab = open_tab("/")
  expect not tab.is_visible(help)
  for step in ["Ideas", "Plate back", "Add to my hall"] { tab.click(step) }
  hall = tab.stored(:unsent, "hall")
  expect hall is not none and offers(tab).is_empty()
  expect tab.texts(css(".reason"))
    == ["Even rearing up, its balance point is 8 cm too far forward for two legs."]
  expect ask(tab) == [
    "Tail bones: 26 → 30",
    "Length of each tail bone: 14 → 16 cm",
    "Length of each body bone: 17 → 15 cm",
    "Spiked tip → Giant club",
  ]

  tab.click("Tail bones: 26 → 30")
  expect tab.count(css(".exhibit .vertebra")) == 60 and tab.is_visible("Stands on two legs")
  expect see_saw_caption(tab) == "Level" and not tab.is_visible(help) and offers(tab).is_empty()
  expect tab.stored(:unsent, "hall") == hall

  tab.click("Undo")
  wait(1s)
  expect tab.attribute("Plate back", "aria-pressed") == "true"
  expect tab.is_visible(help) and offers(tab).is_empty() and tab.stored(:unsent, "hall") == hall
}

test "each offer makes just the change that it names, and takes the post away" {
  (label, wanted) = each(
    ("Tail bones: 60 → 43", Design { ..long_tailed, tail_bones: 43 }),
    ("Rib length: 150 → 80 cm", Design { ..long_tailed, rib_length: 80 }),
    ("Length of each tail bone: 30 → 21 cm", Design { ..long_tailed, tail_bone_length: 21 }),
  )

  tab = open_with(long_tailed)
  expect ask(tab).size == 3 and tab.count(css(".post")) == 1
  tab.click(label)
  wait(1s)
  expect tab.is_visible("Stands on two legs") and tab.count(css(".post")) == 0
  expect json.try_decode<Design>(tab.stored(:unsent, "bench") else "") == wanted
}

test "Three horns gets closer, and is then helped the rest of the way" {
  set_time_limit(2m)
  tab = open_with(idea("Three horns"))
  expect tab.has_text(css(".reason"), "is 99 cm too far forward")
  expect ask(tab) == ["Hind leg length: 210 → 400 cm"]
  expect tab.texts(css(".help p")) == ["No one change is enough. This gets it closer:"]
  tab.click("Hind leg length: 210 → 400 cm")
  expect tab.has_text(css(".reason"), "is 16 cm too far forward")
  expect tab.is_visible("Stands on four legs") and tab.count(css(".help p, .offer")) == 0

  expect ask(tab).size == 4 and tab.texts(css(".help p")) == ["Any one of these is enough:"]
  tab.click("Plain tip → Giant club")
  expect tab.is_visible("Stands on two legs")
}

test "a moved slider drops the offers or the search, even if it's moved back" {
  tab = open_with(idea("Plate back"))
  tab.click(help)
  expect tab.is_visible("Thinking…")
  if each(false, true) {
    wait(1s)
    expect offers(tab).size == 4
  }

  tab.type("Tail bones", "25")
  if each(false, true) { tab.type("Tail bones", "26") }
  expect offers(tab).is_empty() and not tab.is_visible("Thinking…")
  wait(5s)
  expect offers(tab).is_empty() and tab.is_visible(help)
}

test "so does another tab's change, and a reload" {
  set_time_limit(2m)
  (first, second) = (open_with(idea("Plate back")), open_tab("/"))
  second.click("Ideas")
  first.click(help)
  if each(false, true) {
    wait(1s)
    expect offers(first).size == 4 and offers(second).is_empty()
  }

  second.click("Trumpeter")
  wait(5s)
  expect offers(first).is_empty() and not first.is_visible("Thinking…")
  expect ask(first) == [
    "Length of each body bone: 15 → 11 cm",
    "Hind leg length: 250 → 320 cm",
    "Tail bones: 30 → 48",
    "Plain tip → Giant club",
  ]

  first.reload()
  wait(1s)
  expect first.is_visible(help) and offers(first).is_empty()
}

test "the offers stay while the design does" {
  tab = open_with(idea("Plate back"))
  _ = ask(tab)
  for step in ["Flesh", "Add to my hall", "Ideas", "Plate back"] { tab.click(step) }
  expect offers(tab).size == 4
}

test "Help works by keyboard, and the focus stays on the plaque" {
  set_time_limit(2m)
  tab = open_with(idea("Three horns"))
  tab.focus(help)
  for _ in 0..2 {
    expect tab.is_focused(help)
    tab.press("enter")
    wait(1s)
    for key in ["tab", "enter"] { tab.press(key) }
    expect tab.is_focused(css(".stance"))
    tab.press("tab")
  }

  expect tab.is_visible("Stands on two legs")
}

test "a printout has the see-saw, but no Help" {
  tab = open_with(idea("Plate back"))
  expect ask(tab).size == 4
  tab.set_printing(true)
  expect tab.is_visible(css(".see-saw svg")) and tab.is_visible(css(".see-saw ul"))
  expect not tab.is_visible(help) and not tab.is_visible("Tail bones: 26 → 30")
}

test "the order that settles Help's ties is the page's" {
  tab = open_tab("/")
  var labels = List<Text>()
  for drawer in ["Stretch", "Body", "Parts"] {
    tab.click(drawer)
    labels += tab.texts(css(".slider > span"))
  }

  expect labels == page_order.map(dial => "{dial.label}")
  expect page_order == [
    :neck_bones, :neck_bone_length, :tail_bones, :tail_bone_length, :hind_leg_length,
    :front_leg_length, :back_bones, :hip_bones, :back_bone_length, :rib_length, :skull_length,
  ]
}

fn expect_apart_and_inside(tab: BrowserTab, pieces: Str, count: Int, frame: Str) {
  boxes = tab.bounding_boxes(css(pieces))
  expect boxes.size == count
  for i, box in boxes {
    expect is_within(box, tab.bounding_box(css(frame)), slack: 0.1)
    expect not boxes[..i].any(other => other.overlaps(box))
  }
}

test "on a phone, nothing in the see-saw, its list or the offers overlaps or is cut off" {
  tab = open_with(idea("Plate back"))
  expect ask(tab).size == 4
  for width in [390, 320] {
    tab.resize(width, 800)
    expect not tab.overflows_horizontally(css("html"))
    expect not tab.overflows_horizontally(css(".help"))
    expect not tab.overflows_horizontally(css(".see-saw ul"))
    expect_apart_and_inside(tab, ".help button, .help p, .reason, .load", 9, ".plaque")
    expect_apart_and_inside(
      tab,
      "figcaption, .see-saw svg, .see-saw li, .see-saw p",
      10,
      ".see-saw",
    )
    expect_apart_and_inside(tab, ".see-saw text", 10, ".see-saw svg")
    names = tab.bounding_boxes(css(".crate text"))
    for i, crate in tab.bounding_boxes(css(".crate rect")) {
      expect is_within(names[i], crate, slack: 0.1)
      expect is_within(crate, tab.bounding_box(css(".see-saw svg")), slack: 0.1)
    }
  }
}

import test_tabs { BrowserTab, css, open_tab }
import ../helpers {
  idea, long_tailed, open_with, see_saw_caption, stretch_the_neck, stretch_the_tail,
}

with test_tabs

test "the first beast's see-saw is level, and lists its parts" {
  tab = open_tab("/")
  expect see_saw_caption(tab) == "Level"
  expect tab.texts(css(".see-saw li")) == [
    "Skull 506 kg, 3.9 m ahead",
    "Neck 299 kg, 2.6 m ahead",
    "Body 3,019 kg, 0.5 m ahead",
    "Legs 1,538 kg, 0.5 m behind",
    "Tail 1,337 kg, 2.5 m behind",
  ]
}

test "the see-saw follows the sliders, the ideas and Undo" {
  tab = open_tab("/")
  stretch_the_tail(tab)
  expect see_saw_caption(tab) == "Tips backward"
  expect tab.texts(css(".see-saw .side-behind")).has("Tail 3,934 kg, 4.4 m behind")
  for step in ["Ideas", "Living tank"] { tab.click(step) }
  expect see_saw_caption(tab) == "Tips forward" and tab.count(css(".see-saw li")) == 7
  expect tab.texts(css(".see-saw li.side-over")) == ["Studs 281 kg, over the pivot"]
  tab.click("Undo")
  expect see_saw_caption(tab) == "Tips backward" and tab.count(css(".see-saw li")) == 5
}

// The pulls are the list's kilograms times its meters, which are rounded by up to 5 cm.
test "the bars are at one scale, so a light skull far out beats a heavy body close in" {
  tab = open_tab("/")
  bars = tab.bounding_boxes(css(".pull")).map(it => it.width)
  expect bars.max() == bars[4] and bars[0] > bars[2]
  expect bars[4].is_near(tab.bounding_box(css(".see-saw ul")).width, 0.5)

  // The tail's own rounding can move the scale by 2%.
  for i, (kilograms, meters) in [(506.0, 3.9), (299.0, 2.6), (3019.0, 0.5), (1538.0, 0.5)] {
    pull = 1337.0 * 2.5 * bars[i] / bars[4]
    expect pull.is_near(kilograms * meters, kilograms * (0.05 + 0.02 * meters))
  }
}

test "the see-saw is under the plaque, on paper too" {
  tab = open_tab("/")
  stretch_the_neck(tab)
  tab.set_printing(each(false, true))
  plaque = tab.bounding_box(css(".plaque"))
  expect tab.is_visible("Tips forward")
  expect tab.bounding_box(css(".see-saw")).y > plaque.y + plaque.height
}

test "the plank is drawn as its caption says, and goes down at the end that the skull or tail is on" {
  (design, wanted, sign) = each(
    (idea("Big hunter"), "Level", 0.0),
    (idea("Living tank"), "Tips forward", 1.0),
    (long_tailed, "Tips backward", -1.0),
  )

  tab = open_with(design)
  expect see_saw_caption(tab) == wanted

  // Each peg's foot is on the plank.
  feet = tab.bounding_boxes(css(".peg")).sorted_by(it => it.x).map(it => it.y + it.height)
  drop = feet[feet.size - 1] - feet[0]
  expect if sign == 0.0 { drop.abs() < 0.5 } else { drop * sign > 15.0 }
  pivot = tab.bounding_box(css(".pivot"))
  expect tab.bounding_box(css(".crate", text: "Skull")).x > pivot.x + pivot.width
  expect tab.bounding_box(css(".crate", text: "Tail")).x < pivot.x
}

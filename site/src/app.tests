import test_tabs { BoundingBox, css, open_tab, wait }
import ./drawing/casts
import ./helpers { crash_and_reopen, idea, is_within, open_with, screen_of, see_saw_caption, signs }

with test_tabs

test "the example in README.md runs as shown" {
  tab = open_tab("/")
  for step in ["Ideas", "Plate back"] { tab.click(step) }
  expect tab.is_visible("Stands on four legs") and see_saw_caption(tab) == "Tips forward"
  expect tab.has_text(css(".reason"), "is 8 cm too far forward")
  tab.click("Help it stand on two legs")
  wait(1s)
  expect tab.texts(css(".offer"))[0] == "Tail bones: 26 → 30"
  tab.click("Tail bones: 26 → 30")
  expect tab.is_visible("Stands on two legs") and see_saw_caption(tab) == "Level"
  expect tab.has_text(css(".reason"), "so it rears up")
  tab.type("Name your beast", "Ada")
  tab.click("Add to my hall")
  expect signs(tab) == ["Ada: 9.3 m long, 5,553 kg"]
}

test "the first screen has a skeleton and a visitor" {
  tab = open_tab("/")
  expect tab.count(css(".exhibit .vertebra")) == 9 + 12 + 5 + 34
  expect tab.count(css(".exhibit .rib")) == 24
  expect tab.count(css(".exhibit .visitor")) == 1
}

test "the drawing has the backbones that the sliders ask for, and ribs on each back bone" {
  tab = open_tab("/")
  tab.type("Neck bones", "17")
  tab.type("Tail bones", "7")
  tab.type("Hind leg length", "215")
  expect tab.texts(css(".slider b")) == ["17", "17 cm", "7", "18 cm", "215 cm", "110 cm"]
  tab.click("Body")
  tab.type("Back bones with ribs", "15")
  tab.type("Hip bones", "3")
  expect ["neck", "back", "hips", "tail"].map(
    name => tab.count(css(".exhibit .in-{name} > .vertebra"))
  ) == [17, 15, 3, 7]
  expect tab.count(css(".exhibit .vertebra")) == 42
  expect tab.count(css(".exhibit .rib")) == 30
  expect tab.count(css(".exhibit .rib-pair > .rib.far + .rib")) == 15
}

test "each part that's chosen is drawn, and the others stay" {
  tab = open_tab("/")
  tab.click("Parts")
  expect tab.count(css(".exhibit .armor .cast")) == 0
  for choice in ["Horned", "Plates", "Club"] { tab.click(choice) }
  expect tab.texts(css(".choice[aria-pressed=true]")) == ["Horned", "Plates", "Club"]
  expect tab.attribute(css(".exhibit .skull .cast"), "d") == casts.skull(:horned).bone
  expect tab.attribute(css(".exhibit .armor > :first-child .cast"), "d")
    == casts.armor(:plates).bone
  expect tab.attribute(css(".exhibit .tail-tip .cast"), "d") == casts.tail_tip(:club).bone
}

test "an idea sets every slider, and a surprise changes them" {
  tab = open_tab("/")
  for step in ["Ideas", "Tree topper", "Stretch"] { tab.click(step) }
  before = tab.texts(css(".slider b"))
  expect before == ["14", "52 cm", "36", "20 cm", "330 cm", "380 cm"]
  expect tab.value("Front leg length") == "380"
  tab.click("Surprise me")
  expect tab.texts(css(".slider b")) != before
}

test "a printout has the exhibit and its plaque, and no controls" {
  tab = open_tab("/")
  expect tab.is_visible("Neck bones")
  tab.set_printing(true)
  expect tab.is_visible(css(".exhibit")) and tab.is_visible("Stands on two legs")
  expect not tab.is_visible("Neck bones")
}

test "the page fits a phone" {
  tab = open_tab("/")
  tab.resize(360, 740)
  for step in ["Ideas", "Tree topper", "Add to my hall", "Parts"] {
    tab.click(step)
    expect not tab.overflows_horizontally(css("html"))
  }
}

test "on a phone, upright or sideways, the verdict stays in sight while a slider moves" {
  (width, height) = each((390, 800), (667, 375), (844, 390))
  tab = open_with(idea("Plate back"))
  expect not tab.is_visible(css(".verdict"))
  tab.resize(width, height)

  // Coming back up from the last field leaves each slider as high on the screen as it can go.
  tab.focus("Name your beast")
  tab.scroll_by(css("html"), 0.0, 2000.0)
  for slider in ["Front leg length", "Length of each tail bone", "Tail bones"] {
    tab.focus(slider)
    (verdict, track) = (tab.bounding_box(css(".verdict")), tab.bounding_box(slider))
    expect 0.0 <= verdict.y and verdict.y + verdict.height <= track.y
    expect track.y + track.height <= F64(height)
    expect not verdict.overlaps(tab.bounding_box(css(".stage")))
  }

  tab.type("Tail bones", "29")
  expect tab.texts(css(".verdict")) == ["Stands on four legs"]
  tab.press_in("Tail bones", "right")
  expect tab.value("Tail bones") == "30" and tab.texts(css(".verdict")) == ["Stands on two legs"]
}

test "beside the picture, the sliders follow the page down to the see-saw" {
  tab = open_with(idea("Plate back"))
  tab.resize(1280, 800)
  tab.type("Tail bones", "29")
  see_saw = tab.bounding_box(css(".see-saw"))
  expect see_saw.y > 800.0
  tab.scroll_by(css("html"), 0.0, (see_saw.y + see_saw.height - 800.0).ceil())

  for caption in ["Tips forward", "Level"] {
    expect see_saw_caption(tab) == caption
    expect is_within(tab.bounding_box(css(".see-saw")), screen_of(1280, 800))
    panel = tab.bounding_box(css(".controls"))
    expect is_within(panel, screen_of(1280, 800))
    sliders = tab.bounding_boxes(css(".slider"))
    expect sliders.size == 6 and sliders.all(it => is_within(it, panel))
    tab.press_in("Tail bones", "right")
  }
}

test "on a short screen, every control can be brought into sight, clear of a notice" {
  (width, height) = each((1280, 560), (844, 390))
  tab = open_with(idea("Plate back"))
  tab.resize(width, height)
  for step in ["Add to my hall", "Parts", "Giant club"] { tab.click(step) }
  tab.scroll_by(css("html"), 0.0, 400.0)

  // The warning about full storage would take the last 64 pixels.
  (panel, notice) = (tab.bounding_box(css(".controls")), tab.bounding_box(css(".toast")))
  expect is_within(panel, screen_of(width, height - 64)) and not panel.overlaps(notice)

  controls = css(".controls button, .controls input")
  var seen = Set<Int>()
  tab.scroll_by(css(".cabinet"), 0.0, -1000.0)
  for _ in 0..6 {
    window = tab.bounding_box(css(".cabinet"))
    for i, box in tab.bounding_boxes(controls) {
      if is_within(box, window) { seen.add(i) }
    }

    tab.scroll_by(css(".cabinet"), 0.0, 100.0)
  }

  // There are four drawers, 14 parts, a slider, the name box and its two buttons.
  expect seen.size == 22 and tab.count(controls) == 22
}

test "the drawing and the plaque still agree after random play" {
  set_time_limit(120s)
  tab = open_tab("/")
  tab.run_random_steps(60)
  expect tab.texts(css(".plaque dd"))[2] == "{tab.count(css(".exhibit .vertebra"))}"
}

test "after random play, whatever outlasts a reload outlasts a killed browser too" {
  set_time_limit(120s)
  tab = open_tab("/")
  for step in ["Surprise me", "Add to my hall"] { tab.click(step) }
  tab.run_random_steps(30)
  tab.reload()
  kept = tab.screen()
  crash_and_reopen(tab)
  expect tab.screen() == kept
}

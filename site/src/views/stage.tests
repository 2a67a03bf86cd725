import test_tabs { BrowserTab, css, open_blank_tab, open_tab, wait }
import ../helpers { idea, open_with }

with test_tabs

test "the switches put flesh on and take labels off" {
  tab = open_tab("/")
  expect tab.count(css(".flesh")) == 0 and tab.count(css(".caption")) == 10
  tab.click("Flesh")
  tab.click("Labels")
  expect tab.count(css(".flesh > path")) == 5 and tab.count(css(".caption")) == 0
  expect tab.count(css(".exhibit .vertebra")) == 60
}

test "counting lights each backbone in turn, with its own ribs" {
  tab = open_tab("/")
  tab.click("Count backbones")
  wait(100ms)
  expect tab.is_visible("Backbone 1 of 60 is in the neck.") and tab.count(css(".lit .rib")) == 0
  wait(2250ms)
  expect tab.is_visible("Backbone 10 of 60 is in the back, with rib pair 1.")
  expect tab.count(css(".lit")) == 2 and tab.count(css(".in-neck + .lit .vertebra")) == 1
  expect tab.count(css(".skull + .lit .rib")) == 2 and tab.texts(css(".number-tag")) == ["10"]
  wait(20s)
  expect tab.is_visible("Backbone 60 of 60 is in the tail.") and tab.is_visible("Count backbones")
}

test "a count can be stopped" {
  tab = open_tab("/")
  tab.click("Count backbones")
  wait(600ms)
  tab.click("Stop counting")
  wait(5s)
  expect tab.texts(css(".number-tag")) == ["3"]
}

test "taking bones away ends a count" {
  tab = open_tab("/")
  tab.click("Count backbones")
  wait(12s)
  tab.type("Tail bones", "6")
  wait(1s)
  expect tab.count(css(".number-tag, .lit")) == 0 and tab.is_visible("Count backbones")
}

const first_tail_bone = css(".exhibit .in-hips + .in-tail")

test "pointing at a backbone names it, until the pointer leaves the picture" {
  tab = open_tab("/")
  expect tab.texts(css(".bone-name")) == ["Point at a backbone to see its number."]
  tab.hover(first_tail_bone)
  expect tab.is_visible("Backbone 27 of 60 is in the tail.")
  expect tab.count(css(".lit")) == 1 and tab.texts(css(".number-tag")) == ["27"]
  tab.hover(css("h1"))
  expect tab.texts(css(".bone-name")) == ["Point at a backbone to see its number."]
  expect tab.count(css(".number-tag, .lit")) == 0
}

test "a backbone that's tapped keeps its tag and its name" {
  tab = open_blank_tab()
  tab.add_touch_screen()
  tab.visit("/")
  tab.tap(first_tail_bone)
  wait(2s)
  expect tab.texts(css(".bone-name")) == ["Backbone 27 of 60 is in the tail."]
  expect tab.texts(css(".number-tag")) == ["27"]
}

test "pointing at a pair of ribs names its backbone" {
  tab = open_tab("/")
  tab.fire_event(css(".exhibit .skull + .rib-pair + .rib-pair"), "pointerenter")
  expect tab.is_visible("Backbone 11 of 60 is in the back, with rib pair 2.")
}

test "the zoom buttons are hidden on a phone" {
  tab = open_tab("/")
  expect tab.is_visible("Zoom in")
  tab.resize(390, 800)
  expect not tab.is_visible("Zoom in")
}

// Where each part of the picture is, from the corner of its frame.
fn layout(tab: BrowserTab) -> List<List<F64>> {
  wait(1s)
  frame = tab.bounding_box(css(".stage"))
  parts = css(".exhibit, .exhibit :is(.bones, .skull, .caption, .visitor)")
  tab.bounding_boxes(parts).map(box => {
    [box.x - frame.x, box.y - frame.y, box.width, box.height].map(it => it.round())
  })
}

fn printed_layout(tab: BrowserTab) -> List<List<F64>> {
  tab.set_printing(true)
  printed = layout(tab)
  tab.set_printing(false)
  printed
}

test "a zoomed picture is printed whole, and is still zoomed afterward" {
  tab = open_with(idea("Plate back"))
  (on_screen, on_paper) = (layout(tab), printed_layout(tab))
  for _ in 0..2 { tab.click("Zoom in") }
  zoomed = layout(tab)
  expect zoomed != on_screen
  expect printed_layout(tab) == on_paper
  expect layout(tab) == zoomed
}

test "a printout is the same at every zoom and pan, on any screen" {
  (width, height) = each((390, 800), (1280, 800))
  tab = open_with(idea("Tree topper"))
  tab.resize(width, height)
  on_paper = printed_layout(tab)
  var shown = layout(tab)
  for key in ["+", "right", "+", "down", "+", "left", "-"] {
    tab.press_in("Exhibit", key)
    expect layout(tab) != shown
    shown = layout(tab)
    expect printed_layout(tab) == on_paper and layout(tab) == shown
  }
}

import test_tabs { BoundingBox, BrowserTab, css, open_blank_tab, wait }
import ../helpers { choose, drag_mouse, idea, keep_as, middle, open_with }
import ../rules/design { Dial }
import ../rules/point { Point }

with test_tabs

const neck_length = "Length of each neck bone"

fn open_phone() -> BrowserTab {
  tab = open_blank_tab()
  tab.add_touch_screen()
  tab.resize(390, 800)
  tab.visit("/")
  choose(tab, "Plate back")
  tab
}

// The plaque's name, length and weight.
fn plaque(tab: BrowserTab) -> List<Text> {
  tab.texts(css(".plaque h2, .plaque dl > :is(:first-child, :last-child) dd"))
}

const ada: List<Text> = ["Ada the Placosaurus spinicauda", "9.6 m", "5,388 kg"]

fn page_top(tab: BrowserTab) -> F64 { tab.bounding_box(css(".museum")).y }

// Puts a finger on a slider, this share of the way along it.
fn touch(tab: BrowserTab, slider: Str, share: F64) {
  tab.finger_down(slider, share * tab.bounding_box(slider).width, 15.0)
}

test "a swipe up from a slider scrolls the page, and leaves the beast and Redo alone" {
  tab = open_phone()
  keep_as(tab, "Ada")
  tab.type("Neck bones", "12")
  tab.click("Undo")
  top = page_top(tab)
  x = 0.8 * tab.bounding_box(neck_length).width
  tab.finger_down(neck_length, x, 15.0)
  tab.finger_move(neck_length, x, 15.0 - 160.0)
  tab.finger_up()
  expect page_top(tab) < top - 100.0
  expect tab.texts(css(".slider b"))[1] == "15 cm" and tab.value(neck_length) == "15"
  expect plaque(tab) == ada and tab.count(css(".save")) == 0
  tab.click("Redo")
  expect tab.value("Neck bones") == "12"
}

test "a finger's drag or tap sets a slider, as one step of Undo" {
  tab = open_phone()
  touch(tab, "Tail bones", 0.38)
  tab.finger_move("Tail bones", tab.bounding_box("Tail bones").width, 15.0)
  expect tab.texts(css(".slider b"))[2] == "60"
  tab.finger_up()
  expect tab.value("Tail bones") == "60"
  tab.click("Undo")
  expect tab.value("Tail bones") == "26"

  touch(tab, "Tail bones", 0.01)
  tab.finger_up()
  expect tab.texts(css(".slider b"))[2] == "6" and tab.value("Tail bones") == "6"
  tab.click("Undo")
  expect tab.value("Tail bones") == "26"
}

test "a finger's drag takes hold between 18 and 25 pixels, before it lifts" {
  tab = open_phone()
  tab.finger_down("Tail bones", 124.0, 15.0)
  tab.finger_move("Tail bones", 124.0 + 18.0, 15.0)
  expect tab.texts(css(".slider b"))[2] == "26"
  tab.finger_move("Tail bones", 124.0 + 25.0, 15.0)
  expect tab.texts(css(".slider b"))[2] == "30"
  tab.finger_up()
  tab.click("Undo")
  expect tab.value("Tail bones") == "26"
}

test "a tap, a mouse's drag and a key all work on one slider, each as one step of Undo" {
  tab = open_phone()
  touch(tab, "Tail bones", 0.01)
  tab.finger_up()
  expect tab.value("Tail bones") == "6"

  wait(1s)
  drag_mouse(tab, "Tail bones", 0.02, [0.5, 1.0])
  expect tab.texts(css(".slider b"))[2] == "60"
  tab.pointer_up()
  tab.press("left")
  expect tab.value("Tail bones") == "59"

  for setting in ["60", "6", "26"] {
    tab.click("Undo")
    expect tab.value("Tail bones") == setting
  }
}

table drawer_of(dial: Dial) -> Str {
  :skull_length => "Parts"
  :back_bones or :hip_bones or :back_bone_length or :rib_length => "Body"
  else          => "Stretch"
}

// Brings a slider to the middle of the space under the picture.
fn reach(tab: BrowserTab, dial: Dial) {
  tab.click(drawer_of(dial))
  tab.scroll_by(css("html"), 0.0, (tab.bounding_box(dial.label).y - 500.0).round())
  wait(1s)
}

// The design, each knob, and what Undo and Redo can do.
fn bench_state(tab: BrowserTab, dial: Dial) -> (Text?, Text, List<Text>) {
  (tab.stored(:unsent, "bench"), tab.value(dial.label), tab.texts(css("header button:enabled")))
}

// Each is a finger's way from where it landed, in pixels.
const swipes: List<List<(F64, F64)>> = [
  [(0.0, -60.0)],
  [(0.0, 60.0)],
  [(50.0, -60.0)],
  [(-50.0, 60.0)],
  [(9.0, 0.0), (9.0, -60.0)],
  [(0.0, -60.0), (-70.0, 0.0)],
  [(0.0, -60.0), (0.0, 0.0)],
]

test "no swipe that scrolls changes anything, from any part of any slider" {
  set_time_limit(120s)
  dial = each(Dial.all)
  tab = open_phone()
  tab.click("Undo")
  reach(tab, dial)
  before = bench_state(tab, dial)
  for i, swipe in swipes {
    reach(tab, dial)
    (top, x) = (page_top(tab), 20.0 + 48.0 * F64(i))
    var has_scrolled = false
    tab.finger_down(dial.label, x, 15.0)
    for (right, down) in swipe {
      expect bench_state(tab, dial) == before
      tab.finger_move(dial.label, x + right, 15.0 + down + top - page_top(tab))
      if page_top(tab) != top { has_scrolled = true }
    }

    tab.finger_up()
    expect has_scrolled and bench_state(tab, dial) == before
  }
}

test "a finger that joins a swipe, or is interrupted, changes nothing" {
  tab = open_phone()
  reach(tab, :tail_bones)
  before = bench_state(tab, :tail_bones)
  tab.finger_down(neck_length, 100.0, 15.0)
  tab.finger_move(neck_length, 100.0, -45.0)
  wait(1s)
  tab.finger_down("Tail bones", 300.0, 15.0, finger: 2)
  for finger in [2, 1] { tab.finger_up(finger) }
  expect bench_state(tab, :tail_bones) == before

  wait(1s)
  touch(tab, "Tail bones", 0.9)
  tab.cancel_touch()
  expect bench_state(tab, :tail_bones) == before
  tab.press_in("Tail bones", "right")
  expect tab.value("Tail bones") == "27"
}

// A test's page doesn't glide by itself, so the wheel keeps it moving.
test "a tap that stops the page gliding after a swipe changes nothing" {
  tab = open_phone()
  reach(tab, :tail_bones)
  before = bench_state(tab, :tail_bones)
  tab.finger_down(neck_length, 100.0, 15.0)
  tab.finger_move(neck_length, 100.0, -45.0)
  tab.finger_up()
  for _ in 0..10 {
    wait(30ms)
    tab.scroll_by(css("html"), 0.0, 2.0)
  }

  touch(tab, "Tail bones", 0.99)
  wait(1s)
  tab.finger_up()
  expect bench_state(tab, :tail_bones) == before

  touch(tab, "Tail bones", 0.99)
  tab.finger_up()
  expect tab.value("Tail bones") == "60"
}

test "every slider takes a tap, a slow press and a sideways drag, each as one step of Undo" {
  set_time_limit(120s)
  dial = each(Dial.all)
  tab = open_phone()
  reach(tab, dial)
  width = tab.bounding_box(dial.label).width
  touch(tab, dial.label, 0.01)
  tab.finger_up()
  expect tab.value(dial.label) == "{dial.low}"

  touch(tab, dial.label, 0.99)
  wait(2s)
  tab.finger_up()
  expect tab.value(dial.label) == "{dial.high}"

  // Once a drag has begun, it may wander up or down.
  touch(tab, dial.label, 0.6)
  for (x, y) in [(0.4 * width, 40.0), (0.0, -250.0)] { tab.finger_move(dial.label, x, y) }
  tab.finger_up()
  for setting in [dial.low, dial.high, dial.low, idea("Plate back").get(dial)] {
    expect tab.value(dial.label) == "{setting}"
    tab.click("Undo")
  }
}

// These two press a place on the screen, whatever is there.
fn tap_at(tab: BrowserTab, place: Point) {
  tab.finger_down(css(".museum"), place.x, place.y - page_top(tab))
  tab.finger_up()
}

fn click_at(tab: BrowserTab, place: Point) {
  tab.point_at(css(".museum"), place.x, place.y - page_top(tab))
  tab.pointer_down()
  tab.pointer_up()
}

fn scroll_to_foot(tab: BrowserTab) {
  wait(6s)
  tab.scroll_by(css("html"), 0.0, 5000.0)
}

test "a double-tap on Open opens the beast as it is, and a later tap works" {
  tab = open_phone()
  keep_as(tab, "Ada")
  choose(tab, "Big hunter")
  scroll_to_foot(tab)
  place = middle(tab.bounding_box("Open Ada"))
  tap_at(tab, place)
  wait(150ms)
  tap_at(tab, place)
  expect plaque(tab) == ada and tab.count(css(".save")) == 0
  expect tab.value(neck_length) == "15"
  wait(1s)
  tap_at(tab, place)
  expect tab.value(neck_length) == "27"
}

fn open_hall_of_four() -> BrowserTab {
  tab = open_with(idea("Plate back"))
  tab.resize(1280, 690)
  keep_as(tab, "Ada")
  for label in ["Trumpeter", "Living tank", "Three horns"] {
    choose(tab, label)
    keep_as(tab, label)
  }

  tab.scroll_by(css(".cabinet"), 0.0, -1000.0)
  scroll_to_foot(tab)
  tab
}

test "a double-click on Open opens the beast as it is, and a later click works" {
  tab = open_hall_of_four()
  place = middle(tab.bounding_box("Open Ada"))
  tab.double_click("Open Ada")
  expect plaque(tab) == ada and tab.value("Front leg length") == "120"
  wait(1s)
  click_at(tab, place)
  expect tab.value("Front leg length") == "351"
}

type Tool = finger | mouse

fn press_at(tab: BrowserTab, tool: Tool, place: Point) {
  if tool == :finger { tap_at(tab, place) } else { click_at(tab, place) }
}

fn is_on_a_control(tab: BrowserTab, place: Point) -> Bool {
  spot = BoundingBox { x: place.x, y: place.y, width: 1.0, height: 1.0 }
  tab.bounding_boxes(css(".slider input, .choice")).any(control => control.overlaps(spot))
}

// The window's height decides what comes under the Open button.
test "a double press on Open gives the hall's beast, whatever comes under the second half" {
  set_time_limit(120s)
  tool = each(Tool.all)
  tab = open_hall_of_four()
  for drawer in ["Stretch", "Body", "Parts", "Ideas"] {
    var controls_hit = 0
    tab.click(drawer)
    for height in [450, 520, 620] {
      tab.resize(1280, height)
      tab.press_in("Open Trumpeter", "enter")
      scroll_to_foot(tab)
      place = middle(tab.bounding_box("Open Ada"))
      if tool == :finger {
        tap_at(tab, place)
        wait(250ms)
        tap_at(tab, place + Point(-8.0, 6.0))
      } else {
        tab.double_click("Open Ada")
      }

      expect plaque(tab) == ada and tab.count(css(".save")) == 0
      if is_on_a_control(tab, place) { controls_hit += 1 }
    }

    expect controls_hit >= 2
  }
}

test "quick presses on a notice's × don't move the slider that it covered" {
  (tool, gap) = (each(Tool.all), each(150ms, 450ms))
  tab = open_phone()
  keep_as(tab, "Ada")
  place = middle(tab.bounding_box("Dismiss"))
  tab.scroll_by(css("html"), 0.0, (middle(tab.bounding_box("Tail bones")).y - place.y).round())
  expect is_on_a_control(tab, place)
  for _ in 0..3 {
    press_at(tab, tool, place)
    wait(gap)
  }

  expect tab.count(css(".toast")) == 0 and plaque(tab) == ada
}

test "quick presses all count if they're on one slider, or aimed at different ones" {
  tool = each(Tool.all)
  tab = open_phone()
  reach(tab, :neck_bones)
  (bones, length) = (middle(tab.bounding_box("Neck bones")), middle(tab.bounding_box(neck_length)))
  press_at(tab, tool, bones)
  expect tab.value("Neck bones") == "12"
  press_at(tab, tool, bones + Point(20.0, 0.0))
  expect tab.value("Neck bones") == "13"
  press_at(tab, tool, length)
  expect tab.value(neck_length) == "34"
}

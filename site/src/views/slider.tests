import test_tabs { BrowserTab, css, open_blank_tab }
import ../helpers { choose, keep_as }

with test_tabs

const neck_length = "Length of each neck bone"

fn open_phone() -> BrowserTab {
  tab = open_blank_tab()
  tab.add_touch_screen()
  tab.resize(390, 800)
  tab.visit("/")
  choose(tab, "Plate back")
  tab
}

// The plaque's name, length and weight.
fn plaque(tab: BrowserTab) -> List<Text> {
  tab.texts(css(".plaque h2, .plaque dl > :is(:first-child, :last-child) dd"))
}

const ada: List<Text> = ["Ada the Placosaurus spinicauda", "9.6 m", "5,388 kg"]

fn page_top(tab: BrowserTab) -> F64 { tab.bounding_box(css(".museum")).y }

// Puts a finger on a slider, this share of the way along it.
fn touch(tab: BrowserTab, slider: Str, share: F64) {
  tab.finger_down(slider, share * tab.bounding_box(slider).width, 15.0)
}

test "a swipe up from a slider scrolls the page, and leaves the beast and Redo alone" {
  tab = open_phone()
  keep_as(tab, "Ada")
  tab.type("Neck bones", "12")
  tab.click("Undo")
  top = page_top(tab)
  x = 0.8 * tab.bounding_box(neck_length).width
  tab.finger_down(neck_length, x, 15.0)
  tab.finger_move(neck_length, x, 15.0 - 160.0)
  tab.finger_up()
  expect page_top(tab) < top - 100.0
  expect tab.texts(css(".slider b"))[1] == "15 cm" and tab.value(neck_length) == "15"
  expect plaque(tab) == ada and tab.count(css(".save")) == 0
  tab.click("Redo")
  expect tab.value("Neck bones") == "12"
}

test "a finger's drag or tap sets a slider, as one step of Undo" {
  tab = open_phone()
  touch(tab, "Tail bones", 0.38)
  tab.finger_move("Tail bones", tab.bounding_box("Tail bones").width, 15.0)
  expect tab.texts(css(".slider b"))[2] == "60"
  tab.finger_up()
  expect tab.value("Tail bones") == "60"
  tab.click("Undo")
  expect tab.value("Tail bones") == "26"

  touch(tab, "Tail bones", 0.01)
  tab.finger_up()
  expect tab.texts(css(".slider b"))[2] == "6" and tab.value("Tail bones") == "6"
  tab.click("Undo")
  expect tab.value("Tail bones") == "26"
}

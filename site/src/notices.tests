// Where the hall's notices go, and that they fit the screen.
import test_tabs { BrowserTab, css, wait }
import ./helpers { choose, idea, is_within, keep_as, open_ada, open_with, screen_of, signs }

with test_tabs

fn is_clear_of_notices(tab: BrowserTab, target: Str) -> Bool {
  notices = tab.bounding_boxes(css(".toast"))
  tab.bounding_boxes(target).all(box => notices.all(notice => not notice.overlaps(box)))
}

test "three quick additions leave the sliders' panel clear" {
  tab = open_with(idea("Plate back"))
  keep_as(tab, "Ada")
  for (label, name) in [("Trumpeter", "Tru"), ("Living tank", "Bo")] {
    choose(tab, label)
    keep_as(tab, name)
  }

  tab.type("Tail bones", "28")
  expect tab.count(css(".toast")) == 3 and is_clear_of_notices(tab, css(".controls"))
  tab.click("Save changes to Bo")
  expect signs(tab)[0] == "Bo: 9.1 m long, 3,256 kg"
}

test "a removal's notice leaves the hall's buttons clear" {
  tab = open_ada()
  tab.resize(1280, 720)
  wait(10s)
  tab.scroll_by(css("html"), 0.0, 5000.0)
  tab.click("Remove Tru")
  expect ["Open Ada", "Remove Ada", "Put back Tru"].all(it => is_clear_of_notices(tab, it))
}

fn do_notices_fit(tab: BrowserTab, width: Int, height: Int) -> Bool {
  wait(500ms)
  pieces = css(".toast, .toast > *")
  not tab.overflows_horizontally(pieces)
    and tab.bounding_boxes(pieces).all(box => is_within(box, screen_of(width, height)))
}

test "with the longest name, each notice fits the screen, and its button works" {
  width = each(390, 1280)
  tab = open_with(idea("Plate back"))
  tab.resize(width, 800)
  name = "W".repeat(40)
  keep_as(tab, name)
  expect do_notices_fit(tab, width, 800)
  tab.type("Tail bones", "28")
  for step in ["Save changes to {name}", "Remove {name}"] {
    tab.press_in(step, "enter")
    expect do_notices_fit(tab, width, 800)
  }

  tab.click("Put it back")
  expect signs(tab) == ["{name}: 9.9 m long, 5,442 kg"]
}

// Shows each kind of notice at once: added, saved, refused and removed.
fn show_every_notice(tab: BrowserTab, letters: Str) {
  (first, second) = ("{letters}A", "{letters}B")
  keep_as(tab, first)
  tab.type("Tail bones", "28")
  keep_as(tab, second)
  for bones in ["30", "26"] {
    tab.type("Tail bones", bones)
    tab.press_in("Save changes to {second}", "enter")
  }

  tab.press_in("Remove {first}", "enter")
  expect tab.count(css(".toast")) >= 4
}

test "every kind of notice fits the screen, with any name" {
  set_time_limit(120s)
  letters = each("", "W".repeat(39), "Wo ".repeat(13), "恐".repeat(39), "🦕".repeat(19))
  tab = open_with(idea("Plate back"))
  show_every_notice(tab, letters)
  for (width, height) in [(320, 800), (390, 800), (800, 720), (1280, 720)] {
    tab.resize(width, height)
    expect do_notices_fit(tab, width, height)
  }
}

test "beside the picture, no notice covers the panel, or the buttons at either end of the page" {
  set_time_limit(120s)
  (width, height) = each((800, 600), (844, 390), (1024, 768), (1280, 720), (2560, 1080))
  tab = open_with(idea("Plate back"))
  tab.resize(width, height)
  for bones in 50..56 {
    tab.type("Tail bones", "{bones}")
    keep_as(tab, "No. {bones}")
  }

  tab.type("Tail bones", "26")
  show_every_notice(tab, "")
  tab.scroll_by(css("html"), 0.0, -5000.0)
  expect is_clear_of_notices(tab, css("header button"))
  for _ in 0..8 {
    expect is_clear_of_notices(tab, css(".controls"))
    tab.scroll_by(css("html"), 0.0, 300.0)
  }

  // Five notices take up most of a phone that's held sideways.
  if height >= 600 { expect is_clear_of_notices(tab, css(".gallery button")) }
}

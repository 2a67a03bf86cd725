import test_tabs { css, open_blank_tab, open_tab, wait }
import ./helpers { drag_mouse }

with test_tabs

test "the beast is still there after a reload" {
  tab = open_tab("/")
  tab.type("Tail bones", "50")
  tab.reload()
  expect tab.value("Tail bones") == "50" and tab.count(css(".exhibit .in-tail")) == 50
}

test "a damaged save gives the first beast" {
  tab = open_tab("/")
  tab.store(:unsent, "bench", `{"tail_bones":5000}`)
  tab.reload()
  expect tab.count(css(".exhibit .in-tail")) == 34
}

test "the sliders work when nothing can be saved" {
  tab = open_tab("/")
  tab.set_storage_full(true)
  tab.type("Tail bones", "50")
  expect tab.count(css(".exhibit .in-tail")) == 50
}

test "a surprise can be undone and redone" {
  tab = open_tab("/")
  expect tab.is_disabled("Undo") and tab.is_disabled("Redo")
  mine = tab.texts(css(".slider b"))
  tab.click("Surprise me")
  surprising = tab.texts(css(".slider b"))
  tab.click("Undo")
  expect tab.texts(css(".slider b")) == mine and tab.is_disabled("Undo")
  tab.click("Redo")
  expect tab.texts(css(".slider b")) == surprising
}

test "choosing a part twice is one step" {
  tab = open_tab("/")
  for step in ["Parts", "Club", "Club", "Undo"] { tab.click(step) }
  expect tab.attribute("Club", "aria-pressed") == "false" and tab.is_disabled("Undo")
}

test "each drag of a slider is one step" {
  tab = open_tab("/")
  var stops: List<Text> = [tab.value("Tail bones")]
  for drag in [[0.5, 0.7, 0.85], [0.85, 0.4, 0.2]] {
    drag_mouse(tab, "Tail bones", drag[0], drag)
    tab.pointer_up()
    stops.push(tab.value("Tail bones"))
  }

  expect Set.of(stops).size == 3
  tab.click("Undo")
  expect tab.value("Tail bones") == stops[1]
  tab.click("Undo")
  expect tab.value("Tail bones") == stops[0] and tab.is_disabled("Undo")
}

test "Undo can't erase another tab's work" {
  (first, second) = (open_tab("/"), open_tab("/"))
  first.type("Tail bones", "50")
  second.type("Neck bones", "12")
  wait(1s)
  expect first.value("Neck bones") == "12" and second.value("Tail bones") == "50"
  expect first.is_disabled("Undo")
}

test "the beast that an earlier version saved is carried over" {
  tab = open_blank_tab()
  tab.store(:local, "bench", `{"tail_bones":7}`)
  tab.visit("/")
  tab.type("Neck bones", "12")
  tab.reload()
  expect tab.value("Tail bones") == "7" and tab.value("Neck bones") == "12"
}

// Adding and renaming a beast, and saving changes to one.
import test_tabs { BrowserTab, css, open_tab, wait }
import ../helpers {
  choose, crash_and_reopen, drag_mouse, idea, keep_as, names, old_ada, open_ada, open_with, signs,
  tru,
}

with test_tabs

const save_ada = "Save changes to Ada"
const new_ada = "Ada: 9.3 m long, 5,553 kg"

fn save_buttons(tab: BrowserTab) -> List<Text> { tab.texts(css(".save")) }

test "a beast with no name goes by its species, and isn't added twice" {
  tab = open_tab("/")
  expect tab.has_text(css(".gallery"), "Your hall is empty.")
  tab.type("Name your beast", "  ")
  tab.click("Add to my hall")
  expect names(tab) == ["Megavenator bipes"] and tab.is_disabled("In my hall")
  keep_as(tab, " Rex ")
  expect names(tab) == ["Rex"]
}

test "a beast that's in the hall can be renamed, and that empties the name box" {
  tab = open_with(idea("Plate back"))
  keep_as(tab, "Ada")
  expect tab.is_disabled("In my hall")
  tab.type("Name your beast", "Zed")
  tab.click("Rename it")
  expect names(tab) == ["Zed"] and tab.texts(css(".sign p")) == ["9.6 m long, 5,388 kg"]
  expect tab.texts(css(".plaque h2")) == ["Zed the Placosaurus spinicauda"]
  expect tab.value("Name your beast") == ""
}

test "the Save button shows only while the bench differs from the beast" {
  tab = open_ada()
  expect save_buttons(tab) == []
  tab.type("Tail bones", "28")
  expect save_buttons(tab) == [save_ada] and signs(tab) == [tru, old_ada]
  tab.type("Tail bones", "26")
  expect save_buttons(tab) == []
}

test "a saved beast keeps its name and its place, in other tabs and after a reload" {
  (tab, second) = (open_ada(), open_tab("/"))
  tab.click("Help it stand on two legs")
  wait(1s)
  tab.click("Tail bones: 26 → 30")
  tab.type("Name your beast", "Zed")
  tab.click(save_ada)
  expect tab.is_visible("Saved the changes to Ada.") and signs(tab) == [tru, new_ada]
  expect tab.texts(css(".plaque h2")) == ["Ada the Placosaurus spinicauda"]
  expect save_buttons(tab) == [] and tab.value("Name your beast") == "Zed"
  wait(1s)
  expect signs(second) == [tru, new_ada]
  crash_and_reopen(tab)
  expect signs(tab) == [tru, new_ada]
}

test "saving isn't a step of Undo, so the old beast can be saved again" {
  tab = open_ada()
  tab.type("Tail bones", "30")
  for step in [save_ada, "Undo"] { tab.click(step) }
  expect tab.value("Tail bones") == "26" and signs(tab) == [tru, new_ada]
  tab.click(save_ada)
  expect signs(tab) == [tru, old_ada]
  tab.click("Redo")
  expect tab.value("Tail bones") == "30" and save_buttons(tab) == [save_ada]
}

type Ending = idea | surprise | reload | slider_elsewhere | removal | removal_elsewhere | undo

test "once the work has ended, nothing but opening the beast brings the button back" {
  (tab, second) = (open_ada(), open_tab("/"))
  tab.type("Tail bones", "28")
  wait(1s)
  expect save_buttons(tab) == [save_ada] and save_buttons(second) == []

  ending = each(Ending.all)
  match ending {
    :idea => choose(tab, "Living tank")
    :surprise => tab.click("Surprise me")
    :reload => tab.reload()
    :slider_elsewhere => second.type("Neck bones", "12")
    :removal => tab.click("Remove Ada")
    :removal_elsewhere => second.click("Remove Ada")
    :undo => {
      for _ in 0..2 { tab.click("Undo") }
      expect tab.texts(css(".plaque h2")) == ["Megavenator bipes"]
    }
  }

  wait(1s)
  expect save_buttons(tab) == []

  match ending {
    :idea | :surprise => tab.click("Undo")
    :removal => tab.click("Put back Ada")
    :removal_elsewhere => second.click("Put back Ada")
    :undo => for _ in 0..2 { tab.click("Redo") }
    :reload | :slider_elsewhere => {}
  }

  wait(1s)
  expect save_buttons(tab) == []
  tab.type("Neck bones", "15")
  expect save_buttons(tab) == []
  tab.click("Open Ada")
  tab.type("Neck bones", "15")
  expect save_buttons(tab) == [save_ada]
}

test "adding makes a separate beast, and moves the work to it" {
  tab = open_ada()
  tab.type("Tail bones", "28")
  tab.type("Name your beast", "Bo")
  tab.click("Add to my hall")
  expect signs(tab) == ["Bo: 9.9 m long, 5,442 kg", tru, old_ada]
  tab.type("Tail bones", "30")
  expect save_buttons(tab) == ["Save changes to Bo"]
  tab.click("Save changes to Bo")
  expect signs(tab) == ["Bo: 9.3 m long, 5,553 kg", tru, old_ada]
}

test "a beast that goes by its species takes its new species' name" {
  tab = open_with(idea("Plate back"))
  for step in ["Add to my hall", "Parts", "Giant club", "Save changes to Placosaurus spinicauda"] {
    tab.click(step)
  }

  expect tab.is_visible("Saved the changes to Placosaurus destructor.")
  expect signs(tab) == ["Placosaurus destructor: 9.6 m long, 5,717 kg"]
}

test "with the longest name, the Save button fits a phone and works by keyboard" {
  tab = open_with(idea("Plate back"))
  tab.resize(390, 800)
  name = "W".repeat(40)
  keep_as(tab, name)
  tab.type("Tail bones", "28")
  save = "Save changes to {name}"
  (button, panel) = (tab.bounding_box(save), tab.bounding_box(css(".controls")))
  add = tab.bounding_box("Add to my hall")
  expect panel.x < button.x and button.x + button.width < panel.x + panel.width
  expect add.y + add.height < button.y and button.y + button.height < panel.y + panel.height
  expect not tab.overflows_horizontally(save) and not tab.overflows_horizontally(css("html"))

  tab.focus("Name your beast")
  for _ in 0..2 { tab.press("tab") }
  expect tab.is_focused(save)
  tab.press("enter")
  expect signs(tab) == ["{name}: 9.9 m long, 5,442 kg"]
  expect tab.is_focused(css(".controls .name-form"))
}

test "the Save button isn't printed" {
  tab = open_ada()
  tab.type("Tail bones", "28")
  expect tab.is_visible(save_ada)
  tab.set_printing(true)
  expect not tab.is_visible(save_ada)
}

test "a design that another beast has isn't saved, and the notice says whose it is" {
  tab = open_ada()
  tab.type("Tail bones", "28")
  keep_as(tab, "Bo")
  hall = signs(tab)
  tab.type("Tail bones", "26")
  tab.click("Save changes to Bo")
  expect tab.is_visible("Ada already has this design, so the changes to Bo weren't saved.")
  expect signs(tab) == hall
  tab.type("Tail bones", "30")
  tab.click("Save changes to Bo")
  expect signs(tab) == ["Bo: 9.3 m long, 5,553 kg", tru, old_ada]
}

test "an idea ends the work even if it's the design that's on the bench" {
  tab = open_ada()
  choose(tab, "Plate back")
  tab.type("Tail bones", "28")
  expect save_buttons(tab) == []
}

test "a rename starts the work, and an Undo of what came before it ends it" {
  tab = open_ada()
  tab.type("Tail bones", "28")
  tab.reload()
  tab.type("Tail bones", "26")
  keep_as(tab, "Zed")
  tab.type("Tail bones", "30")
  tab.click("Undo")
  expect tab.value("Tail bones") == "26"
  tab.click("Redo")
  expect save_buttons(tab) == ["Save changes to Zed"]
  for _ in 0..2 { tab.click("Undo") }
  expect tab.value("Tail bones") == "28" and save_buttons(tab) == []
}

test "opening or renaming the same beast again doesn't move the start of the work" {
  tab = open_ada()
  tab.type("Tail bones", "28")
  for step in ["Open Ada", "Undo"] { tab.click(step) }
  expect tab.value("Tail bones") == "28"
  tab.click(save_ada)
  keep_as(tab, "Zed")
  tab.click("Undo")
  expect tab.value("Tail bones") == "26" and save_buttons(tab) == ["Save changes to Zed"]
}

test "undoing the opening of another beast doesn't offer to save the first one over it" {
  tab = open_ada()
  tab.type("Tail bones", "28")
  for step in ["Open Tru", "Undo"] { tab.click(step) }
  expect tab.value("Tail bones") == "28" and save_buttons(tab) == []
}

test "a drag of many values is one step back to the start of the work" {
  tab = open_ada()
  drag_mouse(tab, "Tail bones", 0.5, [0.6, 0.7, 0.8])
  tab.pointer_up()
  expect save_buttons(tab) == [save_ada]
  for _ in 0..2 { tab.click("Undo") }
  expect tab.value("Tail bones") == "34" and save_buttons(tab) == []
}

test "the work goes on while another tab removes and adds other beasts" {
  (tab, second) = (open_ada(), open_tab("/"))
  tab.type("Tail bones", "28")
  wait(1s)
  second.click("Remove Tru")
  keep_as(second, "Bo")
  tab.type("Tail bones", "30")
  tab.click(save_ada)
  wait(1s)
  expect signs(tab) == ["Bo: 9.9 m long, 5,442 kg", new_ada] and signs(second) == signs(tab)
}

test "a removal that this tab hasn't heard of yet isn't undone by saving" {
  tab = open_ada()
  tab.type("Tail bones", "28")
  emptied = `{"residents":[],"next_id":3}`
  tab.store(:unsent, "hall", emptied, is_heard: false)
  tab.click(save_ada)
  expect tab.is_visible("Your hall has just changed, so the changes to Ada weren't saved.")
  expect tab.stored(:unsent, "hall") == emptied
  expect signs(tab) == [] and save_buttons(tab) == []
}

test "a beast that was put back and then changed can't be put back a second time" {
  tab = open_ada()
  for step in ["Remove Ada", "Put back Ada", "Open Ada"] { tab.click(step) }
  tab.type("Tail bones", "30")
  tab.click(save_ada)
  expect tab.count(css(".away button")) == 0
  tab.click("Put it back")
  expect signs(tab) == [tru, new_ada]
}

test "a removed beast is offered again, under its own name, once another is done with its design" {
  tab = open_ada()
  tab.type("Tail bones", "28")
  keep_as(tab, "Bo")
  tab.click("Remove Ada")
  tab.type("Tail bones", "26")
  tab.click("Save changes to Bo")
  expect tab.count(css(".away button")) == 0
  tab.type("Tail bones", "30")
  for step in ["Save changes to Bo", "Put back Ada"] { tab.click(step) }
  expect signs(tab) == ["Bo: 9.3 m long, 5,553 kg", tru, old_ada]
}

test "a save that the browser refuses isn't called saved" {
  tab = open_ada()
  tab.type("Tail bones", "30")
  tab.set_storage_full(true)
  tab.click(save_ada)
  expect tab.is_visible("Your changes couldn't be saved on this device.")
  expect not tab.is_visible("Saved the changes to Ada.")
}

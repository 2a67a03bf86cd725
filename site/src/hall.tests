import test_tabs { BrowserTab, css, open_blank_tab, open_tab, role, wait }
import ./helpers { crash_and_reopen, idea, keep_as, names, open_with, stretch_the_neck }

with test_tabs

fn put_back_buttons(tab: BrowserTab) -> List<Text> { tab.texts(css(".away button")) }

fn open_with_two_beasts() -> BrowserTab {
  tab = open_tab("/")
  keep_as(tab, "Chomper")
  stretch_the_neck(tab)
  keep_as(tab, "Noodle")
  tab
}

test "the hall keeps its beasts, newest first" {
  tab = open_with_two_beasts()
  tab.reload()
  expect names(tab) == ["Noodle", "Chomper"]
  expect tab.texts(css(".sign p")) == ["15.7 m long, 7,495 kg", "11.8 m long, 6,699 kg"]
  expect tab.count(css(".gallery .vertebra")) == 65 + 60
  tab.click("Open Chomper")
  expect tab.value("Neck bones") == "9"
  expect tab.texts(css(".plaque h2")) == ["Chomper the Megavenator bipes"]
}

test "a removed beast can be put back in its place" {
  tab = open_with_two_beasts()
  tab.click("Remove Noodle")
  expect names(tab) == ["Chomper"]
  tab.click("Put it back")
  expect names(tab) == ["Noodle", "Chomper"]
}

test "a beast that was added again isn't put back as well" {
  tab = open_with_two_beasts()
  tab.click("Remove Noodle")
  keep_as(tab, "Spaghetti")
  tab.click("Put it back")
  expect names(tab) == ["Spaghetti", "Chomper"]
}

test "two tabs share one hall" {
  (first, second) = (open_with_two_beasts(), open_tab("/"))
  first.click("Remove Chomper")
  second.type("Tail bones", "20")
  keep_as(second, "Stumpy")
  first.click("Put it back")
  wait(1s)
  expect names(first) == ["Stumpy", "Noodle", "Chomper"] and names(second) == names(first)
}

test "a beast that needs a post has one in the hall too" {
  tab = open_with_two_beasts()
  tab.type("Neck bones", "20")
  tab.type("Tail bones", "6")
  keep_as(tab, "Tippy")
  expect tab.count(css(".gallery .post")) == 1
}

test "a beast that's put back after the storage was cleared doesn't take a newcomer's id" {
  tab = open_with_two_beasts()
  tab.click("Remove Chomper")
  tab.store(:unsent, "hall", none)
  keep_as(tab, "Newcomer")
  tab.click("Put it back")
  expect names(tab).sorted() == ["Chomper", "Newcomer"]
  tab.click("Remove Chomper")
  expect names(tab) == ["Newcomer"]
}

test "two removals can be waiting at once, and each puts back its own beast" {
  (first, second) = (open_with_two_beasts(), open_tab("/"))
  first.click("Remove Noodle")
  second.click("Remove Chomper")
  first.click("Put it back")
  expect names(first) == ["Noodle"]
  second.click("Put it back")
  wait(1s)
  expect names(first) == ["Noodle", "Chomper"] and names(second) == names(first)
}

test "one beast that can't be read doesn't empty the hall, and its save is kept" {
  tab = open_with_two_beasts()
  saved_text = tab.stored(:unsent, "hall") else panic("nothing was saved")
  damaged = saved_text.replace(`"neck_bones":14`, `"neck_bones":21`)
  tab.store(:unsent, "hall", damaged)
  tab.reload()
  expect names(tab) == ["Chomper"]
  keep_as(tab, "Newcomer")
  tab.reload()
  expect names(tab) == ["Newcomer", "Chomper"] and tab.stored(:unsent, "hall.replaced") == damaged
}

test "a save that isn't JSON is passed over without a notice, and its text is kept" {
  tab = open_with_two_beasts()
  tab.store(:unsent, "hall", "not json")
  tab.reload()
  wait(1s)
  expect tab.has_text(css(".gallery"), "Your hall is empty.")
  expect tab.count(css(".toast")) == 0 and tab.count(role(:alert)) == 0
  keep_as(tab, "Ada")
  tab.reload()
  expect names(tab) == ["Ada"] and tab.stored(:unsent, "hall.unread") == "not json"
}

test "beasts that were just added outlast a killed browser" {
  tab = open_with_two_beasts()
  crash_and_reopen(tab)
  expect names(tab) == ["Noodle", "Chomper"]
}

test "an earlier version's hall is carried over, and its beasts stay away once they're removed" {
  tab = open_blank_tab()
  tab.store(
    :local,
    "hall",
    `{"residents":[{"id":1,"name":"Oldie","design":{"tail_bones":7}}],"next_id":2}`,
  )
  tab.visit("/")
  expect names(tab) == ["Oldie"]
  keep_as(tab, "Chomper")
  tab.reload()
  expect names(tab) == ["Chomper", "Oldie"]
  for name in ["Oldie", "Chomper"] { tab.click("Remove {name}") }
  tab.reload()
  expect names(tab) == []
}

test "removed beasts can be put back in their places long after their notices, until a reload" {
  tab = open_tab("/")
  for (name, bones) in [("Ada", "20"), ("Bo", "21"), ("Cy", "22")] {
    tab.type("Tail bones", bones)
    keep_as(tab, name)
  }

  for name in ["Bo", "Cy"] { tab.click("Remove {name}") }
  wait(1m)
  expect put_back_buttons(tab) == ["Put back Cy", "Put back Bo"]
  tab.click("Put back Bo")
  expect names(tab) == ["Bo", "Ada"] and put_back_buttons(tab) == ["Put back Cy"]
  tab.click("Put back Cy")
  expect names(tab) == ["Cy", "Bo", "Ada"] and put_back_buttons(tab) == []
  tab.click("Remove Ada")
  tab.reload()
  expect names(tab) == ["Cy", "Bo"] and put_back_buttons(tab) == []
}

test "a design has one button, with its last name, and none while it's in the hall" {
  tab = open_tab("/")
  keep_as(tab, "Chomper")
  tab.click("Remove Chomper")
  expect tab.has_text(css(".gallery"), "Your hall is empty.")
    and put_back_buttons(tab) == ["Put back Chomper"]
  keep_as(tab, "Rex")
  expect put_back_buttons(tab) == []
  tab.click("Remove Rex")
  expect put_back_buttons(tab) == ["Put back Rex"]
}

test "the notice's button takes the lasting one away" {
  tab = open_with_two_beasts()
  tab.click("Remove Noodle")
  expect put_back_buttons(tab) == ["Put back Noodle"]
  tab.click("Put it back")
  expect put_back_buttons(tab) == []
}

test "a button stays in its own tab, and follows what another tab does with its beast" {
  (first, second) = (open_with_two_beasts(), open_tab("/"))
  first.click("Remove Noodle")
  wait(1s)
  expect put_back_buttons(first) == ["Put back Noodle"] and put_back_buttons(second) == []
  keep_as(second, "Spaghetti")
  wait(1s)
  expect put_back_buttons(first) == []
  second.click("Remove Spaghetti")
  wait(1s)
  expect put_back_buttons(first) == ["Put back Spaghetti"]
    and put_back_buttons(second) == put_back_buttons(first)
  first.click("Put back Spaghetti")
  wait(1s)
  expect names(second) == ["Spaghetti", "Chomper"] and put_back_buttons(second) == []
}

test "two removed beasts that had the same id can both be put back" {
  tab = open_with_two_beasts()
  tab.click("Remove Chomper")
  tab.store(:unsent, "hall", none)
  keep_as(tab, "Newcomer")
  tab.click("Remove Newcomer")
  expect put_back_buttons(tab) == ["Put back Newcomer", "Put back Chomper"]
  for name in ["Newcomer", "Chomper"] { tab.click("Put back {name}") }
  expect names(tab) == ["Chomper", "Newcomer"]
}

test "a button with the longest name fits a phone" {
  tab = open_tab("/")
  tab.resize(360, 740)
  name = "W".repeat(40)
  keep_as(tab, name)
  tab.press_in("Remove {name}", "enter")
  expect put_back_buttons(tab) == ["Put back {name}"]
  expect not tab.overflows_horizontally(css("html"))
    and not tab.overflows_horizontally(css(".away button"))
}

// How the hall is kept in the browser, and shared between tabs.
import test_tabs { css, open_blank_tab, open_tab, role, wait }
import ./helpers { crash_and_reopen, keep_as, names, open_with_two_beasts, put_back_buttons }

with test_tabs

test "two tabs share one hall" {
  (first, second) = (open_with_two_beasts(), open_tab("/"))
  first.click("Remove Chomper")
  second.type("Tail bones", "20")
  keep_as(second, "Stumpy")
  first.click("Put it back")
  wait(1s)
  expect names(first) == ["Stumpy", "Noodle", "Chomper"] and names(second) == names(first)
}

test "a beast that's put back after the storage was cleared doesn't take a newcomer's id" {
  tab = open_with_two_beasts()
  tab.click("Remove Chomper")
  tab.store(:unsent, "hall", none)
  keep_as(tab, "Newcomer")
  tab.click("Put it back")
  expect names(tab).sorted() == ["Chomper", "Newcomer"]
  tab.click("Remove Chomper")
  expect names(tab) == ["Newcomer"]
}

test "two removals can be waiting at once, and each puts back its own beast" {
  (first, second) = (open_with_two_beasts(), open_tab("/"))
  first.click("Remove Noodle")
  second.click("Remove Chomper")
  first.click("Put it back")
  expect names(first) == ["Noodle"]
  second.click("Put it back")
  wait(1s)
  expect names(first) == ["Noodle", "Chomper"] and names(second) == names(first)
}

test "one beast that can't be read doesn't empty the hall, and its save is kept" {
  tab = open_with_two_beasts()
  saved_text = tab.stored(:unsent, "hall") else panic("nothing was saved")
  damaged = saved_text.replace(`"neck_bones":14`, `"neck_bones":21`)
  tab.store(:unsent, "hall", damaged)
  tab.reload()
  expect names(tab) == ["Chomper"]
  keep_as(tab, "Newcomer")
  tab.reload()
  expect names(tab) == ["Newcomer", "Chomper"] and tab.stored(:unsent, "hall.replaced") == damaged
}

test "a save that isn't JSON is passed over without a notice, and its text is kept" {
  tab = open_with_two_beasts()
  tab.store(:unsent, "hall", "not json")
  tab.reload()
  wait(1s)
  expect tab.has_text(css(".gallery"), "Your hall is empty.")
  expect tab.count(css(".toast")) == 0 and tab.count(role(:alert)) == 0
  keep_as(tab, "Ada")
  tab.reload()
  expect names(tab) == ["Ada"] and tab.stored(:unsent, "hall.unread") == "not json"
}

test "beasts that were just added outlast a killed browser" {
  tab = open_with_two_beasts()
  crash_and_reopen(tab)
  expect names(tab) == ["Noodle", "Chomper"]
}

test "an earlier version's hall is carried over, and its beasts stay away once they're removed" {
  tab = open_blank_tab()
  tab.store(
    :local,
    "hall",
    `{"residents":[{"id":1,"name":"Oldie","design":{"tail_bones":7}}],"next_id":2}`,
  )
  tab.visit("/")
  expect names(tab) == ["Oldie"]
  keep_as(tab, "Chomper")
  tab.reload()
  expect names(tab) == ["Chomper", "Oldie"]
  for name in ["Oldie", "Chomper"] { tab.click("Remove {name}") }
  tab.reload()
  expect names(tab) == []
}

test "a button stays in its own tab, and follows what another tab does with its beast" {
  (first, second) = (open_with_two_beasts(), open_tab("/"))
  first.click("Remove Noodle")
  wait(1s)
  expect put_back_buttons(first) == ["Put back Noodle"] and put_back_buttons(second) == []
  keep_as(second, "Spaghetti")
  wait(1s)
  expect put_back_buttons(first) == []
  second.click("Remove Spaghetti")
  wait(1s)
  expect put_back_buttons(first) == ["Put back Spaghetti"]
    and put_back_buttons(second) == put_back_buttons(first)
  first.click("Put back Spaghetti")
  wait(1s)
  expect names(second) == ["Spaghetti", "Chomper"] and put_back_buttons(second) == []
}

test "two removed beasts that had the same id can both be put back" {
  tab = open_with_two_beasts()
  tab.click("Remove Chomper")
  tab.store(:unsent, "hall", none)
  keep_as(tab, "Newcomer")
  tab.click("Remove Newcomer")
  expect put_back_buttons(tab) == ["Put back Newcomer", "Put back Chomper"]
  for name in ["Newcomer", "Chomper"] { tab.click("Put back {name}") }
  expect names(tab) == ["Chomper", "Newcomer"]
}

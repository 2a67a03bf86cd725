import test_tabs { css, open_tab, wait }
import ../helpers { keep_as, names, open_with_two_beasts, put_back_buttons }

with test_tabs

test "the hall keeps its beasts, newest first" {
  tab = open_with_two_beasts()
  tab.reload()
  expect names(tab) == ["Noodle", "Chomper"]
  expect tab.texts(css(".sign p")) == ["15.7 m long, 7,495 kg", "11.8 m long, 6,699 kg"]
  expect tab.count(css(".gallery .vertebra")) == 65 + 60
  tab.click("Open Chomper")
  expect tab.value("Neck bones") == "9"
  expect tab.texts(css(".plaque h2")) == ["Chomper the Megavenator bipes"]
}

test "a removed beast can be put back in its place" {
  tab = open_with_two_beasts()
  tab.click("Remove Noodle")
  expect names(tab) == ["Chomper"]
  tab.click("Put it back")
  expect names(tab) == ["Noodle", "Chomper"]
}

test "a beast that was added again isn't put back as well" {
  tab = open_with_two_beasts()
  tab.click("Remove Noodle")
  keep_as(tab, "Spaghetti")
  tab.click("Put it back")
  expect names(tab) == ["Spaghetti", "Chomper"]
}

test "a beast that needs a post has one in the hall too" {
  tab = open_with_two_beasts()
  tab.type("Neck bones", "20")
  tab.type("Tail bones", "6")
  keep_as(tab, "Tippy")
  expect tab.count(css(".gallery .post")) == 1
}

test "removed beasts can be put back in their places long after their notices, until a reload" {
  tab = open_tab("/")
  for (name, bones) in [("Ada", "20"), ("Bo", "21"), ("Cy", "22")] {
    tab.type("Tail bones", bones)
    keep_as(tab, name)
  }

  for name in ["Bo", "Cy"] { tab.click("Remove {name}") }
  wait(1m)
  expect put_back_buttons(tab) == ["Put back Cy", "Put back Bo"]
  tab.click("Put back Bo")
  expect names(tab) == ["Bo", "Ada"] and put_back_buttons(tab) == ["Put back Cy"]
  tab.click("Put back Cy")
  expect names(tab) == ["Cy", "Bo", "Ada"] and put_back_buttons(tab) == []
  tab.click("Remove Ada")
  tab.reload()
  expect names(tab) == ["Cy", "Bo"] and put_back_buttons(tab) == []
}

test "a design has one button, with its last name, and none while it's in the hall" {
  tab = open_tab("/")
  keep_as(tab, "Chomper")
  tab.click("Remove Chomper")
  expect tab.has_text(css(".gallery"), "Your hall is empty.")
    and put_back_buttons(tab) == ["Put back Chomper"]
  keep_as(tab, "Rex")
  expect put_back_buttons(tab) == []
  tab.click("Remove Rex")
  expect put_back_buttons(tab) == ["Put back Rex"]
}

test "the notice's button takes the lasting one away" {
  tab = open_with_two_beasts()
  tab.click("Remove Noodle")
  expect put_back_buttons(tab) == ["Put back Noodle"]
  tab.click("Put it back")
  expect put_back_buttons(tab) == []
}

test "a button with the longest name fits a phone" {
  tab = open_tab("/")
  tab.resize(360, 740)
  name = "W".repeat(40)
  keep_as(tab, name)
  tab.press_in("Remove {name}", "enter")
  expect put_back_buttons(tab) == ["Put back {name}"]
  expect not tab.overflows_horizontally(css("html"))
    and not tab.overflows_horizontally(css(".away button"))
}

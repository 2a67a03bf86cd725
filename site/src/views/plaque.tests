import test_tabs { css, open_tab, wait }
import ../helpers { skeleton_size, stretch_the_neck, stretch_the_tail }
import ../rules/parts { Skull }

with test_tabs

// The two weights were added up separately from the page, slice by slice.
test "the plaque follows the beast from two legs to four" {
  tab = open_tab("/")
  expect tab.texts(css(".plaque h2, .plaque h3")) == ["Megavenator bipes", "Stands on two legs"]
  expect tab.texts(css(".plaque dd")) == ["11.8 m", "4.2 m", "60", "6,699 kg"]
  expect tab.is_visible("That's about as heavy as 191 children.")
  expect tab.texts(css(".load")) == ["Hind legs carry 6,699 kg", "Front legs carry nothing"]

  // The balance point is now 1,328 mm of the 2,037 from the hind feet to the front feet.
  stretch_the_neck(tab)
  expect tab.texts(css(".plaque h2, .plaque h3"))
    == ["Dolichovenator quadrupes", "Stands on four legs"]
  expect tab.texts(css(".plaque dd")) == ["15.7 m", "3.8 m", "65", "7,495 kg"]
  expect tab.texts(css(".load")) == ["Hind legs carry 2,609 kg", "Front legs carry 4,886 kg"]
  full = tab.bounding_boxes(css(".bar"))[0].width
  expect tab.bounding_boxes(css(".bar > span")).map(it => (100.0 * it.width / full).round())
    == [34.0, 65.0]
}

test "the plaque gives the miss, and a longer tail mends it" {
  tab = open_tab("/")
  stretch_the_neck(tab)
  expect tab.texts(css(".reason"))
    == ["Even rearing up, its balance point is 26 cm too far forward for two legs."]
  tab.type("Tail bones", "45")
  expect tab.is_visible("Stands on two legs")
}

test "the height on the plaque is that of the drawing, whatever the skull" {
  tab = open_tab("/")
  tab.click("Parts")
  for skull in Skull.all {
    tab.click(skull.label)
    wait(1s)
    drawn = skeleton_size(tab).1 / tab.bounding_box(css(".ruler path")).width
    written = tab.texts(css(".plaque dd"))[1].cut(' ').0.to_float() else panic("no height")

    // The plaque rounds by up to 5 cm. The browser measures a tilted skull by its tilted box, whose
    // corner is up to 8 cm higher than the bone.
    expect -0.05 < drawn - written < 0.05 + 0.08
  }
}

test "the two loads add up to the weight, even when both would round down" {
  tab = open_tab("/")
  for step in ["Ideas", "Living tank"] { tab.click(step) }
  expect tab.texts(css(".plaque dd"))[3] == "3,183 kg"
  expect tab.texts(css(".load b")) == ["2,127 kg", "1,056 kg"]
}

const built_for_half = "Its hind legs are still built for half its weight."

test "the plaque gives the real loads, and says that idle hind legs are built for more" {
  tab = open_tab("/")
  expect tab.count(css(".least-share")) == 0
  tab.type("Neck bones", "20")
  tab.type("Length of each neck bone", "60")
  expect tab.texts(css(".plaque dd"))[3] == "8,747 kg"
  expect tab.texts(css(".load, .least-share"))
    == ["Hind legs carry nothing", "Front legs carry 8,747 kg", built_for_half]
  tab.type("Neck bones", "14")
  expect tab.texts(css(".load b, .least-share")) == ["410 kg", "7,632 kg", built_for_half]
}

test "the plaque says that idle front legs are built for more" {
  tab = open_tab("/")
  stretch_the_tail(tab)
  expect tab.texts(css(".load, .least-share"))[1..]
    == ["Front legs carry nothing", "Its front legs are still built for a quarter of its weight."]
}

test "a pair that carries just over its share needs no explaining" {
  tab = open_tab("/")
  for step in ["Ideas", "Three horns"] { tab.click(step) }
  expect tab.texts(css(".load b, .least-share")) == ["2,410 kg", "4,051 kg", built_for_half]
  tab.click("Plate back")
  expect tab.texts(css(".load b, .least-share")) == ["4,032 kg", "1,356 kg"]
}

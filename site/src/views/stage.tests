import test_tabs { css, open_tab }

with test_tabs

test "the switches put flesh on and take labels off" {
  tab = open_tab("/")
  expect tab.count(css(".flesh")) == 0 and tab.count(css(".caption")) == 10
  tab.click("Flesh")
  tab.click("Labels")
  expect tab.count(css(".flesh > path")) == 5 and tab.count(css(".caption")) == 0
  expect tab.count(css(".exhibit .vertebra")) == 60
}

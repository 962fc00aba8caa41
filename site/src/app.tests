import test_tabs { css, open_tab, wait }

with test_tabs

test "each move can be tried by its letter, its arrow or its pad" {
  tab = open_tab("/")
  tab.press("f")
  expect tab.texts(css(".speech")) == ["Swing your partner!"]
  tab.press("up")
  expect tab.texts(css(".speech")) == ["Make a star!"]
  tab.click("Do-si-do")
  expect tab.texts(css(".speech")) == ["Do-si-do!"]
  tab.press_in("Circle", "enter")
  expect tab.texts(css(".speech")) == ["Circle left!"]
}

test "a key sends the dancers through a figure" {
  tab = open_tab("/")
  expect tab.count(css(".dancer")) == 8
  home = tab.attribute(css(".dancer:first-child"), "transform")
  tab.press("j")
  wait(400ms)
  expect tab.attribute(css(".dancer:first-child"), "transform") != home
}

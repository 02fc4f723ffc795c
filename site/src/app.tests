import test_tabs { css, open_blank_tab, open_tab }

with test_tabs

test "ending the year pays what its button promised, and the game outlasts a reload" {
  tab = open_tab("/")
  expect tab.texts(css(".figures dd, .due")) == ["1 of 30", "200", "0", "+100"]
  tab.click("End the year")
  tab.reload()
  expect tab.texts(css(".figures dd")) == ["2 of 30", "300", "100"]
}

test "two tabs play the same game" {
  (first, second) = (open_tab("/"), open_tab("/"))
  first.click("End the year")
  second.click("End the year")
  expect first.texts(css(".figures dd")) == ["3 of 30", "400", "200"]
}

test "a damaged save gives a fresh game" {
  tab = open_blank_tab()
  tab.store(:local, "diary", `{"valley": 45, "moves": [`)
  tab.visit("/")
  tab.click("End the year")
  expect tab.texts(css(".figures dd")) == ["2 of 30", "300", "100"]
}

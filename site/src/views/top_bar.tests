import test_tabs
import ../page_steps { figures, open_after }
import ../rules/sample_games { three_branches }

with test_tabs

test "a double click ends one year, and the next click ends another" {
  tab = open_after(three_branches)
  tab.double_click("End the year")
  expect figures(tab) == ["5 of 30", "828", "1,068"]
  tab.click("End the year")
  tab.press_in("End the year", "enter")
  expect figures(tab)[0] == "7 of 30"
}

test "pressing Enter twice on New game doesn't answer its warning" {
  tab = open_after(three_branches)
  tab.press_in("New game", "enter")
  tab.press("enter")
  expect figures(tab) == ["4 of 30", "497", "737"]
  expect tab.is_visible("This erases your game in valley 45.")

  tab.type("Valley number", "7")
  tab.press("enter")
  expect figures(tab) == ["1 of 30", "200", "0"]
}

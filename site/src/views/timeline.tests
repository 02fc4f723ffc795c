import test_tabs { css }
import ../page_steps { open_after }
import ../rules/sample_games { ming_strays, three_branches }

test "each year's bar has its takings, split by flavor against the best year" with test_tabs {
  tab = open_after(three_branches)
  labels =
    [1, 2, 3].map(year => tab.attribute(css("li:nth-child({year}) > .bar"), "aria-label") else "")
  expect labels == ["Year 1: 191 coins", "Year 2: 229 coins", "Year 3: 317 coins"]
  expect tab.count(css(".bar i")) == 7
  expect tab.count(css(`li:nth-child(1) .gingery[style*="28%"]`)) == 1
  expect tab.count(css(`li:nth-child(3) .doughy[style*="27%"]`)) == 1
  expect tab.texts(css(".now")) == ["4"]
}

test "a past year's bar keeps the flavors that were served then" with test_tabs {
  tab = open_after(ming_strays + [:end_year])
  mellow = [1, 2, 3, 5].map(year => tab.count(css("li:nth-child({year}) .bar .mellow")))
  expect mellow == [0, 0, 1, 1]
}

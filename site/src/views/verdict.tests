import test_tabs { css }
import ../visits { open_after, three_branches, years }

// Min's visit costs 60, and year 4 then brings in 118 at home, 125 from Dai and 107 from Min.
test "the verdict adds up the fortune, and honors the right cooks" with test_tabs {
  tab = open_after(three_branches + [:visit_home(:bell_hill)] + years(1))
  tab.click("Tasting chart")
  expect tab.texts(css(".verdict h2, .next"))
    == ["A corner shop", "“A name in the valley” takes 8,000."]
  expect tab.texts(css(".sums dd")) == ["454", "633", "60", "1,027"]
  expect tab.texts(css(".award p")) == [
    "Dai of Plum Ford, 438 coins",
    "Dai of Plum Ford, 438 coins in all",
    "Dai of Plum Ford, 14 astray",
    "Min of Bell Hill, 27 astray",
  ]
}

test "a line's takings include those of its pupils" with test_tabs {
  tab = open_after(three_branches)
  tab.click("Tasting chart")
  expect tab.texts(css(".award p"))[..2]
    == ["Dai of Plum Ford, 313 coins", "Dai of Plum Ford, 401 coins in all"]
}

import test_tabs { css }
import ../rules/players { Player }
import ../page_steps { open_after }
import ../rules/sample_games { ming_strays, recorded_until, three_branches, years }

// Min's visit costs 60, and year 4 then brings in 118 at home, 125 from Dai and 107 from Min.
test "the verdict adds up the fortune, and honors the right cooks" with test_tabs {
  tab = open_after(three_branches + [:visit_home(:bell_hill)] + years(1))
  tab.click("Tasting chart")
  expect tab.texts(css(".verdict h2, .next"))
    == ["A corner shop", "“A name in the valley” takes 8,000."]
  expect tab.texts(css(".sums dd")) == ["454", "633", "60", "1,027"]
  expect tab.texts(css(".award p")) == [
    "Dai of Plum Ford, 438 coins",
    "Dai of Plum Ford, 438 coins in all",
    "Dai of Plum Ford, 14 astray",
    "Min of Bell Hill, 27 astray",
  ]
}

test "a line's takings include those of its pupils" with test_tabs {
  tab = open_after(three_branches)
  tab.click("Tasting chart")
  expect tab.texts(css(".award p"))[..2]
    == ["Dai of Plum Ford, 313 coins", "Dai of Plum Ford, 401 coins in all"]
}

// Ming has taken 367, Long 88 and Gang 16. Ming taught Gang, and Long has since retrained Ming.
test "the richest line can be headed by a cook who earned little" with test_tabs {
  tab = open_after([
    :hire(:plum_ford, 0, 0), :end_year, :end_year, :hire(:reed_mill, 0, 0), :end_year, :end_year,
    :hire(:bell_hill, 2, 1), :end_year, :retrain(:plum_ford, 2), :end_year,
  ])
  tab.click("Tasting chart")
  expect tab.texts(css(".award h3"))
    == ["Earned the most", "Heads the richest line", "Stayed truest", "Strayed furthest"]
  expect tab.texts(css(".award p")) == [
    "Ming of Plum Ford, 367 coins",
    "Long of Reed Mill, 471 coins in all",
    "Ming of Plum Ford, 21 astray",
    "Long of Reed Mill, 29 astray",
  ]
}

test "Grandmother alone wins no honors" with test_tabs {
  tab = open_after(years(30))
  expect tab.texts(css(".sums dd")) == ["2,000", "0", "0", "2,000"]
  expect tab.count(css(".award")) == 0
}

test "a dumpling counts as faithful if it was when it was sold" with test_tabs {
  tab = open_after(ming_strays)
  tab.click("Tasting chart")
  expect tab.attribute(css("#taste-1"), "aria-label") == "Ming: mellow, 40 astray, 211 coins"
  expect tab.texts(css(".sums dd")) == ["681", "180", "200", "661"]
}

test "the honors for drift go by today's recipes" with test_tabs {
  tab = open_after(ming_strays)
  tab.click("Tasting chart")
  expect tab.texts(css(".award p"))[2..]
    == ["Peng of Tea Steps, 28 astray", "Ming of Plum Ford, 40 astray"]
}

test "the price of lessons can cost a rank" with test_tabs {
  (game, moves) = Player.shrewd.play(45, year: 25)
  expect game.fortune() < 32_000 <= game.total_takings()
  tab = open_after(moves)
  tab.click("Tasting chart")
  expect tab.texts(css(".verdict h2, .next"))
    == ["A prosperous chain", "“A household word” takes 32,000."]
}

test "the recorded game is still a dynasty, and has a rank left to reach" with test_tabs {
  tab = open_after(recorded_until(31))
  expect tab.texts(css(".verdict h2, .total dd, .next"))
    == ["A dumpling dynasty", "48,402", "“A legend of the valley” takes 50,000."]
}

import test_tabs { BrowserTab, css, wait }
import ../rules/players { Player }
import ../page_steps { open_after }
import ../rules/sample_games { ming_strays, three_branches, years }

with test_tabs

fn cells(tab: BrowserTab) -> List<Text> { tab.texts(css("td")).filter(text => text != "") }

test "the table ranks the cooks by their takings" {
  tab = open_after(three_branches + years(5))
  tab.click("Tasting chart")
  expect cells(tab) == [
    "Dai", "Plum Ford", "Grandmother", "gingery", "1", "14", "938",
    "Grandmother", "Old Well", "nobody", "faithful", "0", "0", "926",
    "Min", "Bell Hill", "Dai", "doughy and gingery", "2", "39", "528",
  ]
}

// Year 9 adds 159, 136 and 104 to the figures above, as the coaches double the travelers.
test "the table's coins have commas, and still sort as numbers" {
  tab = open_after(three_branches + years(6))
  tab.click("Tasting chart")
  expect cells(tab).chunks(7).map(row => row[6]) == ["1,097", "1,062", "632"]
}

test "the table follows a retraining" {
  tab = open_after(ming_strays)
  tab.click("Tasting chart")
  expect cells(tab) == [
    "Grandmother", "Old Well", "nobody", "faithful", "0", "0", "470",
    "Ming", "Plum Ford", "Peng", "mellow", "2", "40", "211",
    "Peng", "Tea Steps", "Grandmother", "mellow", "1", "28", "180",
  ]
}

test "the table has room for a flavor with two notes" {
  tab = open_after(three_branches)
  tab.click("Tasting chart")
  expect not tab.overflows_horizontally(css("td", text: "doughy and gingery"))
}

test "no cell of a finished game's table is cut off, at any width" {
  set_time_limit(120s)
  tab = open_after(Player.hasty.play(45).1)
  for width in [360, 700, 900, 1000, 1280, 1920] {
    tab.resize(width, 800)
    wait(1s)
    expect (width, tab.overflows_horizontally(css("td"))) == (width, false)
  }
}

test "no cell that marks an apprentice is cut off, at any width" {
  set_time_limit(120s)
  tab = open_after(Player.crowding(40).play(45, year: 20).1)
  tab.click("Tasting chart")
  tab.click("Coins earned")
  for width in [360, 700, 900, 1000, 1280, 1920] {
    tab.resize(width, 800)
    wait(1s)
    expect tab.texts(css("td")).any(text => text.ends_with("(apprentice)"))
    expect (width, tab.overflows_horizontally(css("td"))) == (width, false)
  }
}

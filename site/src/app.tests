import test_tabs { BrowserTab, css, open_tab }
import ./rules/family { Family }
import ./rules/moves { Move }
import ./rules/players { Player }
import ./page_steps { figures, figures_and_due, only_end_the_years, open_after, open_offers }
import ./rules/sample_games { three_branches, years }

with test_tabs

test "a first year goes as README.md shows it" {
  tab = open_tab("/")
  expect tab.texts(css(".news"))[0].starts_with("Grandmother never wrote anything down.")
  expect figures(tab) == ["1 of 30", "200", "0"]
  tab.click("Plum Ford")
  expect tab.texts(css(".vacancy"))
    == ["There's an empty shop here, and a cook one road away who could teach the recipe."]
  tab.click("Open a branch · 132")
  tab.click("Hire Dai for 132")
  expect tab.has_text(css("#town-panel"), "They come a year after eating at a neighboring branch.")
  tab.click("End the year")
  expect figures_and_due(tab) == ["2 of 30", "259", "191", "+229"]
}

test "a game with no branches has its own news, verdict and empty stove" {
  tab = open_tab("/")
  tab.click("End the year")
  expect tab.texts(css(".news"))
    == ["“One shop was enough for me,” says Grandmother, “but you had such plans.”"]
  tab.click("Tasting chart")
  expect tab.texts(css(".verdict hgroup p, .remark")) == ["So far in valley 45"]

  ended = only_end_the_years(tab)
  expect ended.texts(css(".news"))
    == ["Thirty years have passed, and every cook has come home for a tasting."]
  expect ended.texts(css(".verdict hgroup > *, .remark q"))
    == ["After thirty years in valley 45", "A corner shop", "It kept the rain off."]
  ended.click("Valley")
  expect ended.texts(css("#town-name, .vacancy"))
    == ["Old Well", "Nobody was cooking here at the end."]
}

test "ending the year pays what its button promised, and the game outlasts a reload" {
  tab = open_tab("/")
  expect figures_and_due(tab) == ["1 of 30", "200", "0", "+100"]
  tab.click("End the year")
  tab.reload()
  expect figures(tab) == ["2 of 30", "300", "100"]
}

test "a save from another valley has the applicants and the ending that it always had" {
  (valley, applicants, purse, fortune) = each(
    (7, ["Shan", "Yi", "Jie"], "2,436", "2,368"),
    (9999, ["Rong", "Fang", "Ning"], "2,970", "2,902"),
  )
  tab = open_after([], valley: valley)
  open_offers(tab, :plum_ford, "Open a branch")
  expect tab.texts(css(".offer button")) == applicants.map(name => "Hire {name} for 132")

  ended = open_after([:hire(:plum_ford, 0, 0)] + years(30), valley: valley)
  expect figures(ended) == ["30 of 30", purse, fortune]
}

test "undo refunds this year's moves, and stops at the year's start" {
  tab = open_after(three_branches + [:visit_home(:bell_hill)])
  tab.click("Undo")
  expect figures(tab) == ["4 of 30", "497", "737"]
  expect tab.is_disabled("Undo")
}

test "a hire can be undone while any picture shows the cook" {
  tab = open_after([:hire(:plum_ford, 1, 0)])
  tab.click("Plum Ford")
  tab.click(each("Valley", "Family tree", "Tasting chart"))
  expect tab.screen().contains("Dai")
  tab.click("Undo")
  expect not tab.screen().contains("Dai")
}

test "a new game needs a valid valley, and backing out keeps the old game" {
  tab = open_after(three_branches)
  tab.click("New game")
  tab.type("Valley number", each("", "0", "10000", "soup"))
  expect tab.is_disabled("Start")
  tab.click("Keep this game")
  expect figures(tab) == ["4 of 30", "497", "737"]
}

test "a new game begins on the map of the chosen valley" {
  tab = open_after(three_branches + years(each(0, 27)))
  tab.click("Tasting chart")
  tab.click("New game")
  tab.type("Valley number", "7")
  tab.click("Start")
  expect figures(tab) == ["1 of 30", "200", "0"]
  expect tab.texts(css("#town-plum_ford .liking")) == ["likes it fiery"]
}

test "a new game begins at home, whichever town was chosen in the last one" {
  tab = open_after(three_branches)
  tab.click("Bell Hill")
  tab.click("New game")
  tab.click("Start")
  expect tab.texts(css("#town-panel h2")) == ["Old Well"]
}

test "a finished game stays in year 30, and shows that year's takings" {
  tab = open_after(years(20) + [:hire(:old_well, 0, 0)] + years(9))
  due = tab.texts(css(".due"))[0].replace("+", "")
  tab.click("End the year")
  expect figures(tab)[0] == "30 of 30"
  expect tab.attribute(css("li:nth-child(30) > .bar"), "aria-label") == "Year 30: {due} coins"
}

test "the rules can be read and put away" {
  tab = open_tab("/")
  tab.click("How to play")
  expect tab.has_text(css("dialog"), "double in year 9, and again in year 23")
  expect tab.has_text(css("dialog"), "An apprentice costs 100")
    and tab.has_text(css("dialog"), "a pension of 20")
  expect tab.has_text(css("dialog"), "to stay 3 more years (none after year 30), for a bonus of 30")
  tab.click("Back to the stove")
  expect tab.count(css("dialog")) == 0
}

test "every picture fits a phone" {
  tab = open_after(Player.hasty.play(45, year: 28).1)
  tab.resize(360, 740)
  for picture in ["Valley", "Family tree", "Tasting chart"] {
    tab.click(picture)
    expect not tab.overflows_horizontally(css("html"))
  }
}

test "a whole game that's played by clicking ends as the rules say" {
  set_time_limit(5m)
  _ = click_through_a_game(:shrewd)
}

test "a whole game with apprentices and handovers ends as the rules say" {
  set_time_limit(5m)
  expect click_through_a_game(:random_with_apprentices).any(move => move is :hand_over(_))
}

test "a whole game with cooks who stay on ends as the rules say" {
  set_time_limit(5m)
  expect click_through_a_game(:random_with_stays).any(move => move is :stay_on(_))
}

// Makes this player's moves on the page, checks the ending, and returns the moves. Each game takes
// about a minute, so each has a test of its own, and they run side by side.
fn click_through_a_game(player: Player) -> List<Move> {
  (expected, moves) = player.play(45)
  tab = open_tab("/")
  for move in moves { make_move(tab, move, expected.family) }
  expect tab.texts(css(".total dd")) == [expected.fortune().with_commas()]
  expect tab.count(css(".place-card")) == expected.family.cooks.size - 1
  moves
}

fn make_move(tab: BrowserTab, move: Move, family: Family) {
  match move {
    :end_year => tab.click("End the year")
    :hire(town, applicant, teacher) => {
      tab.press_in(css("#town-{town.name}"), "enter")
      tab.click(css(".errands .primary"))
      tab.click("Taught by {family.name(teacher)}")
      tab.click(css(".offer:nth-child({applicant + 1}) button"))
    }
    :visit_home(town) => {
      open_offers(tab, town, "Visit home")
      tab.click(css(".offer button"))
    }
    :retrain(town, teacher) => {
      open_offers(tab, town, "Retrain")
      tab.click("Learn from {family.name(teacher)} for 200")
    }
    :take_apprentice(town, applicant, teacher) => {
      open_offers(tab, town, "Take an apprentice")
      tab.click("Taught by {family.name(teacher)}")
      tab.click(css(".offer:nth-child({applicant + 1}) button"))
    }
    :hand_over(town) => {
      open_offers(tab, town, "Hand over the stove")
      tab.click(css(".offer button"))
    }
    :stay_on(town) => {
      open_offers(tab, town, "Ask to stay")
      tab.click(css(".offer button"))
    }
  }
}

test "random clicking breaks nothing" {
  set_time_limit(120s)
  tab = open_after(three_branches + years(each(0, 11, 26)))
  tab.run_random_steps(80)
  tab.reload()
  expect tab.is_visible("A Handful of Flour")
}

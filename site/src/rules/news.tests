import ./diary { Diary }
import ./sample_games { three_branches, years }

fn news_in(year: Int) -> Text {
  news(Diary { moves: three_branches + years(year - 4) }.replay())
}

test "in a quiet year, Grandmother gives her opinion of each branch in turn" {
  expect news_in(4) == "Grandmother tried Dai's dumplings last year. “Well, that's cured my cold.”"
  expect news_in(5) == "Grandmother tried Min's dumplings last year. “Is this supper, or a pillow?”"
}

test "milestones and empty stoves come before gossip" {
  expect news_in(9).starts_with("Coaches") and news_in(23).starts_with("The railway")
  expect news_in(15) == "Nobody is cooking in Bell Hill."
  expect news_in(21)
    == "Grandmother has hung up her apron. Nobody is cooking in Old Well or Plum Ford or Bell Hill."
}

test "a player is warned of the last year for a visit home, and of the last year of all" {
  expect news_in(20).starts_with("It's Grandmother's last year")
  expect news_in(30).starts_with("This is the last year")
}

test "the news names a town in its cook's last year, and not before" {
  expect news_in(13).starts_with("Grandmother tried")
  expect news_in(14) == "The cook in Bell Hill retires after this year, with no apprentice."
  expect news_in(20).ends_with("The cook in Old Well retires after this year, with no apprentice.")
}

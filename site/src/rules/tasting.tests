import ./players { Player }

expect [-30, 7_999, 8_000, 44_000].map(rank_of)
  == [:corner_shop, :corner_shop, :local_name, :dynasty]

expect [19_999, 20_000, 31_999, 32_000, 43_999].map(rank_of)
  == [:local_name, :chain, :chain, :household_word, :household_word]

expect [49_999, 50_000].map(rank_of) == [:dynasty, :legend]

test "the lines of Grandmother's own pupils share out all that she didn't earn herself" {
  game = Player.shrewd.play(3).0
  var shared = 0
  for id, cook in game.family.cooks {
    if cook.generation == 1 { shared += line_earnings(game, id) }
  }

  expect shared == game.total_takings() - earnings(game)[0]
}

import ./players { Player }

expect [-30, 7_999, 8_000, 44_000].map(rank_of)
  == [:corner_shop, :corner_shop, :local_name, :dynasty]

test "the lines of Grandmother's own pupils share out all that she didn't earn herself" {
  game = Player.shrewd.play(3).0
  var shared = 0
  for id, cook in game.family.cooks {
    if cook.generation == 1 { shared += line_earnings(game, id) }
  }

  expect shared == game.total_takings() - earnings(game)[0]
}

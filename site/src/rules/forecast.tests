import ./players { Player, allowed_lessons }

fn income_next_year(take game: Game) -> Int {
  game.play(:end_year)
  game.takings().sum(line => line.coins)
}

// Nobody retires between years 7 and 8, and the roads stay as they are.
test "every forecast comes true in the year after its move" {
  var game = Player.hasty.play(each(1, 2, 3), year: 4).0
  for _ in 4..7 { game.play(:end_year) }
  lessons = allowed_lessons(game)
  expect lessons.any(it => it is :visit_home(_)) and lessons.any(it => it is :retrain(_, _))
  for move in lessons {
    promised = forecast(game, move) else panic("every lesson has a forecast")
    var changed = copy game
    changed.play(move)
    expect changed.menus().values().has(promised.recipe)
    expect promised.gain() == income_next_year(changed) - income_next_year(game)
  }
}

test "care beats haste, and following the forecasts beats mere faithfulness" {
  valley = each(1, 2, 3)
  fortunes = Player.all.map(player => player.play(valley).0.fortune())
  expect fortunes == fortunes.sorted()
}

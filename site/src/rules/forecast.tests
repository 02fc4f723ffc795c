import ./players { Player, allowed_hires_and_lessons }
import ./sample_games { wait_until }

fn income_next_year(take game: Game) -> Int {
  game.play(:end_year)
  game.takings().sum(line => line.coins)
}

// Nobody retires between years 7 and 8, and the roads stay as they are.
test "every forecast comes true in the year after its move" {
  var game = Player.hasty.play(each(1, 2, 3), year: 4).0
  wait_until(edit game, 7)
  choices = allowed_hires_and_lessons(game)
  expect choices.any(it => it is :visit_home(_)) and choices.any(it => it is :retrain(_, _))
  for move in choices {
    promised = forecast(game, move) else panic("every hire or lesson has a forecast")
    var changed = copy game
    changed.play(move)
    expect changed.menus().values().has(promised.recipe)
    expect promised.gain() == income_next_year(changed) - income_next_year(game)
  }
}

// What the whole chain takes from locals and from travelers, if they remember today's menus.
fn settled_income(game: Game) -> (Int, Int) {
  menus = game.menus()
  trades = menus.map((town, served) => market.trade(game.valley, game.year, town, served, menus))
  (trades.sum(it => it.from_locals()), trades.sum(it => it.from_travelers()))
}

test "a forecast covers the whole chain on today's roads, on both sides of each new era" {
  game = Player.hasty.play(45, year: each(8, 9, 22, 23, 30)).0
  before = settled_income(game)
  choices = allowed_hires_and_lessons(game)
  expect not choices.is_empty()
  for move in choices {
    promised = forecast(game, move) else panic("every hire or lesson has a forecast")
    var changed = copy game
    changed.play(move)
    expect settled_income(changed)
      == (before.0 + promised.from_locals, before.1 + promised.from_travelers)
  }
}

test "care beats haste, and following the forecasts beats mere faithfulness" {
  valley = each(1, 2, 3)
  fortunes = [Player.idle, :hasty, :purist, :shrewd].map(player => player.play(valley).0.fortune())
  expect fortunes == fortunes.sorted()
}

import ./forecast { forecast }
import ./players { Player }

test "retrainings of equal worth go by their yearly figures, and then by town" {
  game = Player.hasty.play(45, year: 23).0
  tied = Errand.retrain.offers(game, :salt_marsh).filter(move => game.worth(move) == -200)
  offers = tied.filter_map(move => forecast(game, move))
  expect offers.map(it => "{it.teacher.person.name} {it.gain()}")
    == ["Hao II 0", "Fei -16", "Hong -16"]
}

test "an errand has a button whenever one of its cards is allowed, with the price of them all" {
  set_time_limit(120s)
  valley = each(1, 2, 3)
  var game = Game(valley), offered = Set<Errand>()
  for next in Player.random_with_stays.play(valley).1 {
    for town in Town.all {
      for errand in Errand.all {
        price = errand.price(game, town)
        for move in game.local_teachers(town).flat_map(id => errand.moves(game, town, id)) {
          if price is not none or game.is_conceivable(move) { expect price == game.price(move) }
        }

        if price is not none { offered.add(errand) }
      }
    }

    game.play(next)
  }

  expect offered.size == Errand.all.size
}

// Lemmas for takings.stet.
part of game

// The code adds up travelers road by road, and the rulebook does so by the lines of the ledger.
// Those are the rows and the columns of one table, and none of them has more than one entry.
proof fn orders_by_road(game: Game, town: Town, served: Recipe, menus: Menus) {
  require every line in game.ledger {
    if game.is_last_years(line) { menus.get(line.town) == line.served }
  }

  require every from, _ in menus {
    any line in game.ledger { game.is_last_years(line) and line.town == from }
  }

  claim town.neighbors()
      .sum(from => market.road_order(game.valley, game.year, from, menus.get(from), town, served))
    == game.ledger.sum(eaten => game.travelers_order(eaten, town, served))

  near = town.neighbors()
  prove every from in near {
    market.road_order(game.valley, game.year, from, menus.get(from), town, served)
      == game.ledger.sum(eaten => entry(game, from, eaten, town, served))
  } by {
    if game.ledger.find_where(line => game.is_last_years(line) and line.town == from) is some(at) {
      sum_differs_at(game.ledger, at, eaten => entry(game, from, eaten, town, served), _ => 0)
    }
  }

  prove every eaten in game.ledger {
    game.travelers_order(eaten, town, served)
      == near.sum(from => entry(game, from, eaten, town, served))
  } by {
    if near.find(eaten.town) is some(at) {
      sum_differs_at(near, at, from => entry(game, from, eaten, town, served), _ => 0)
    }
  }

  sum_by_rows_or_columns(
    near,
    game.ledger,
    (from, eaten) => entry(game, from, eaten, town, served),
    from => market.road_order(game.valley, game.year, from, menus.get(from), town, served),
    eaten => game.travelers_order(eaten, town, served),
  )
}

spec fn entry(game: Game, from: Town, eaten: Takings, town: Town, served: Recipe) -> Int {
  if eaten.town == from { game.travelers_order(eaten, town, served) } else { 0 }
}

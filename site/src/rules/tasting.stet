// Who made the fortune, and how far they strayed.
import ./family { CookId }
import ./flavor { Flavor, flavor_of, is_faithful }
import ./game { Game }
import ./recipe { distance, original }

// What each cook has taken, by their id.
pub fn earnings(game: Game) -> List<Int> {
  claim result.size == game.family.cooks.size
  claim every id, earned in result { earned == own_takings(game, id) }

  // No coin is left out, or credited to two cooks.
  claim result.sum() == game.total_takings()

  var totals: List<Int> = List.filled(game.family.cooks.size, 0)
  for line in game.ledger { totals[line.cook] += line.coins }
  totals
}

pub table Rank   | least_fortune: Int | title: Str               | remark: Str {
  corner_shop    | 0                  | "A corner shop"          | "It kept the rain off."
  local_name     | 8_000              | "A name in the valley"   | "People have heard of us. I didn't ask what."
  chain          | 20_000             | "A prosperous chain"     | "All this from one bowl of flour."
  household_word | 32_000             | "A household word"       | "Some of these I might have made myself."
  dynasty        | 44_000             | "A dumpling dynasty"     | "And you wanted me to write it down."
  legend         | 50_000             | "A legend of the valley" | "They'll say I planned it. Let them."
}

pub fn rank_of(fortune: Int) -> Rank {
  claim result == :corner_shop or result.least_fortune <= fortune
  claim every rank: Rank {
    if rank.least_fortune <= fortune { rank.least_fortune <= result.least_fortune }
  }

  Rank.all.last_where(rank => rank.least_fortune <= fortune) else :corner_shop
}

pub data Award { title: Text, cook: CookId, reason: Text }

// The honors among Grandmother's descendants. A tie goes to whoever was hired first.
pub fn awards(game: Game) -> List<Award> {
  claim result.size == if game.family.cooks.size == 1 { 0 } else { 4 }
  claim if result is [most_earned, richest_line, stayed_truest, strayed_furthest] {
    wins(game, most_earned.cook, id => own_takings(game, id))
      and wins(game, richest_line.cook, id => takings_with_descendants(game, id))
      and wins(game, stayed_truest.cook, id => -points_astray(game, id))
      and wins(game, strayed_furthest.cook, id => points_astray(game, id))
  }

  cooks = game.family.cooks
  earned = earnings(game)
  drifts = cooks.map(cook => cook.recipe().drift())

  richest = best_descendant(game, id => earned[id]) else return []
  founder = best_descendant(game, id => line_earnings(game, id)) else return []
  truest = best_descendant(game, id => -drifts[id]) else return []
  furthest = best_descendant(game, id => drifts[id]) else return []

  [
    Award {
      title: "Earned the most",
      cook: richest,
      reason: "{earned[richest].with_commas()} coins",
    },
    Award {
      title: "Heads the richest line",
      cook: founder,
      reason: "{line_earnings(game, founder).with_commas()} coins in all",
    },
    Award { title: "Stayed truest", cook: truest, reason: "{drifts[truest]} astray" },
    Award { title: "Strayed furthest", cook: furthest, reason: "{drifts[furthest]} astray" },
  ]
}

fn best_descendant(game: Game, score: fn(CookId) -> Int) -> CookId? {
  claim (result is none) == (game.family.cooks.size == 1)
  claim if result is some(winner) { wins(game, winner, score) }

  descendants: List<CookId> = List.filled_by(game.family.cooks.size - 1, index => index + 1)
  prove every id in 1..game.family.cooks.size { descendants[id - 1] == id }
  descendants.min_by(id => -score(id))
}

// What a cook and all who now descend from them have taken.
fn line_earnings(game: Game, elder: CookId) -> Int {
  require elder < game.family.cooks.size
  claim result == takings_with_descendants(game, elder)

  game.ledger.filter(line => game.family.descends_from(line.cook, elder)).sum(line => line.coins)
}

// The coins that came from dumplings that weren't faithful on the day that they were sold.
pub fn takings_from_accidents(game: Game) -> Int {
  claim game.total_takings() - result
    == game.ledger.sum(line => if is_faithful(line.served) { line.coins } else { 0 })

  game.ledger.filter(line => flavor_of(line.served) != :faithful).sum(line => line.coins)
}

// The flavors that earned anything in a year, each with its coins.
pub fn takings_by_flavor(game: Game, year: Int) -> List<(Flavor, Int)> {
  claim every part in result { part.1 == sold(game, year, part.0) and part.1 > 0 }
  claim every flavor in Flavor.all {
    if sold(game, year, flavor) > 0 {
      any part in result { part.0 == flavor }
    }
  }

  claim result.all_distinct(part => part.0)

  lines = game.ledger.filter(line => line.year == year)
  parts = Flavor.all.map(
    flavor => (
      flavor,
      lines.filter(line => flavor_of(line.served) == flavor).sum(line => line.coins),
    )
  )
  prove every at, flavor in Flavor.all {
    parts[at].0 == flavor and parts[at].1 == sold(game, year, flavor)
  }

  parts.filter(((_, coins)) => coins > 0)
}

spec fn sold(game: Game, year: Int, flavor: Flavor) -> Int {
  game.ledger.sum(line => if line.year == year and flavor_of(line.served) == flavor {
    line.coins
  } else {
    0
  })
}

// Whether no descendant scores more than this one, and none who was hired earlier scores as much.
spec fn wins(game: Game, winner: CookId, score: fn(CookId) -> Int) -> Bool {
  1 <= winner < game.family.cooks.size and every rival in 1..game.family.cooks.size {
    if rival < winner { score(rival) < score(winner) } else { score(rival) <= score(winner) }
  }
}

spec fn own_takings(game: Game, id: Int) -> Int {
  game.ledger.sum(line => if line.cook == id { line.coins } else { 0 })
}

spec fn takings_with_descendants(game: Game, id: Int) -> Int {
  if not (0 <= id < game.family.cooks.size) { return 0 }
  game.ledger.sum(line => if game.family.descends_from(line.cook, id) { line.coins } else { 0 })
}

spec fn points_astray(game: Game, id: Int) -> Int {
  cook = game.family.cooks.get(id) else return 0
  distance(cook.recipe(), original)
}

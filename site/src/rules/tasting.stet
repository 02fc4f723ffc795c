// Who made the fortune, and how far they strayed.
import ./family { CookId }
import ./flavor { flavor_of }
import ./game { Game }

// What each cook has taken, by their id.
pub fn earnings(game: Game) -> List<Int> {
  claim result.size == game.family.cooks.size
  claim every id, earned in result {
    earned == game.ledger.sum(line => if line.cook == id { line.coins } else { 0 })
  }

  // No coin is left out, or credited to two cooks.
  claim result.sum() == game.total_takings()

  var totals: List<Int> = List.filled(game.family.cooks.size, 0)
  for line in game.ledger { totals[line.cook] += line.coins }
  totals
}

pub table Rank   | least_fortune: Int | title: Str             | remark: Str {
  corner_shop    | 0                  | "A corner shop"        | "It kept the rain off."
  local_name     | 8_000              | "A name in the valley" | "People have heard of us. I didn't ask what."
  chain          | 20_000             | "A prosperous chain"   | "All this from one bowl of flour."
  household_word | 32_000             | "A household word"     | "Some of these I might have made myself."
  dynasty        | 44_000             | "A dumpling dynasty"   | "And you wanted me to write it down."
}

pub fn rank_of(fortune: Int) -> Rank {
  Rank.all.last_where(rank => rank.least_fortune <= fortune) else :corner_shop
}

pub data Award { title: Text, cook: CookId, reason: Text }

// The honors among Grandmother's descendants. A tie goes to whoever was hired first.
pub fn awards(game: Game) -> List<Award> {
  cooks = game.family.cooks
  earned = earnings(game)
  drifts = cooks.map(cook => cook.recipe().drift())
  descendants: List<CookId> = List.filled_by(cooks.size - 1, index => index + 1)

  richest = descendants.min_by(id => -earned[id]) else return []
  founder = descendants.min_by(id => -line_earnings(game, id)) else return []
  truest = descendants.min_by(id => drifts[id]) else return []
  furthest = descendants.min_by(id => -drifts[id]) else return []

  [
    Award {
      title: "Earned the most",
      cook: richest,
      reason: "{earned[richest].with_commas()} coins",
    },
    Award {
      title: "Heads the richest line",
      cook: founder,
      reason: "{line_earnings(game, founder).with_commas()} coins in all",
    },
    Award { title: "Stayed truest", cook: truest, reason: "{drifts[truest]} astray" },
    Award { title: "Strayed furthest", cook: furthest, reason: "{drifts[furthest]} astray" },
  ]
}

// What a cook and all who now descend from them have taken.
fn line_earnings(game: Game, elder: CookId) -> Int {
  game.ledger.filter(line => game.family.descends_from(line.cook, elder)).sum(line => line.coins)
}

// The coins that came from dumplings that weren't faithful on the day that they were sold.
pub fn takings_from_accidents(game: Game) -> Int {
  game.ledger.filter(line => flavor_of(line.served) != :faithful).sum(line => line.coins)
}

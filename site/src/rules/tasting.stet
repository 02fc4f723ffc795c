// Who made the fortune, and how far they strayed.
import ./game { Game }

// What each cook has taken, by their id.
pub fn earnings(game: Game) -> List<Int> {
  claim result.size == game.family.cooks.size
  claim every id, earned in result {
    earned == game.ledger.sum(line => if line.cook == id { line.coins } else { 0 })
  }

  // No coin is left out, or credited to two cooks.
  claim result.sum() == game.total_takings()

  var totals: List<Int> = List.filled(game.family.cooks.size, 0)
  for line in game.ledger { totals[line.cook] += line.coins }
  totals
}

// Lemmas for outlook.stet and claims/outlook.stet.
part of game

// Two games that differ at most in their money, and in who is busy.
spec fn are_alike(a: Game, b: Game) -> Bool {
  identical(a.valley, b.valley)
    and identical(a.family, b.family)
    and a.year == b.year
    and a.ledger == b.ledger
}

// This is none once the game is over. Only proofs call it, since they can't call `play` themselves.
fn Game.year_later(self) -> Game? {
  var game = copy self
  game.play(:end_year) catch _ { return none }
  game
}

// All that the ledger will gain, if the only moves left are the ends of years.
spec fn Game.takings_to_come(self) -> Int {
  decreases 31 - @year

  later = @year_later() else return 0
  later.ledger.sum(line => line.coins) - @ledger.sum(line => line.coins) + later.takings_to_come()
}

proof fn alike_games_end_alike(a: Game, b: Game) {
  require are_alike(a, b)
  decreases 31 - a.year
  claim a.takings_to_come() == b.takings_to_come()

  if a.year_later() is some(next_a) and b.year_later() is some(next_b) {
    alike_games_end_alike(next_a, next_b)
  }
}

// What an offer would come to, which is found by playing it out in a copy of the game.
part of game

// What a visit home, a retraining or a handover adds to the final fortune, if no other move is
// made. It's none for other moves, and for one that needs more than coins or somebody's time.
pub fn Game.worth(self, move: Move) -> Int? {
  if move is not :visit_home(_) | :retrain(_, _) | :hand_over(_) { return none }
  changed = try @supposing(move)
  changed.final_fortune() - @price(move) - @final_fortune()
}

// What a hire adds to this year's takings. It's none for other moves, and for a hire that needs
// more than coins or somebody's time.
pub fn Game.brings_this_year(self, move: Move) -> Int? {
  if move is not :hire(_, _, _) { return none }
  hired = try @supposing(move)
  hired.due() - @due()
}

// The game after a move, if that were free and nobody were busy.
fn Game.supposing(self, move: Move) -> Game? {
  if not @is_conceivable(move) { return none }
  var game = Game { ..self, busy: [] }
  game.carry_out(move)
  game
}

// The fortune that comes of only ending the years.
fn Game.final_fortune(self) -> Int {
  claim result == @ledger.sum(line => line.coins) + @takings_to_come() - @deductions

  var game = copy self
  while not game.is_over() {
    invariant game.deductions == @deductions
    invariant game.ledger.sum(line => line.coins) + game.takings_to_come()
      == @ledger.sum(line => line.coins) + @takings_to_come()

    game.play(:end_year) catch _ { panic("a year can be ended until the game is over") }
  }

  game.fortune()
}

// What an offer would come to, which is found by playing it out in a copy of the game.
part of game

// What a visit home or a retraining adds to the final fortune, if no other move is made. It's none
// for other moves, and for a lesson that needs more than coins or somebody's time.
pub fn Game.worth(self, move: Move) -> Int? {
  if move is not :visit_home(_) | :retrain(_, _) { return none }
  taught = try @supposing(move)
  taught.final_fortune() - @price(move) - @final_fortune()
}

// What a hire adds to this year's takings. It's none for other moves, and for a hire that needs
// more than coins or somebody's time.
pub fn Game.brings_this_year(self, move: Move) -> Int? {
  if move is not :hire(_, _, _) { return none }
  hired = try @supposing(move)
  hired.due() - @due()
}

// The game after a move, if that were free and nobody were busy.
fn Game.supposing(self, move: Move) -> Game? {
  if not @is_conceivable(move) { return none }
  var game = Game { ..self, busy: [] }
  game.carry_out(move)
  game
}

// The fortune that comes of only ending the years.
fn Game.final_fortune(self) -> Int {
  var game = copy self
  while not game.is_over() { game.end_year() }
  game.fortune()
}

// What an offer would come to, which is found by playing it out in a copy of the game.
part of game

// What a visit home, a retraining or a handover adds to the final fortune, if no other move is
// made. It's none for other moves, and for one that needs more than coins or somebody's time.
pub fn Game.worth(self, move: Move) -> Int? {
  if move is not :visit_home(_) | :retrain(_, _) | :hand_over(_) { return none }
  changed = try @supposing(move)
  changed.final_fortune() - @price(move) - @final_fortune()
}

// What a hire adds to this year's takings. It's none for other moves, and for a hire that needs
// more than coins or somebody's time.
pub fn Game.brings_this_year(self, move: Move) -> Int? {
  if move is not :hire(_, _, _) { return none }
  hired = try @supposing(move)
  hired.due() - @due()
}

// The game after a move, if that were free and nobody were busy.
fn Game.supposing(self, move: Move) -> Game? {
  if not @is_conceivable(move) { return none }
  var game = Game { ..self, busy: [] }
  game.carry_out(move)
  game
}

// The fortune that comes of only ending the years.
fn Game.final_fortune(self) -> Int {
  claim result == @ledger.sum(line => line.coins) + @takings_to_come() - @deductions

  var game = copy self
  while not game.is_over() {
    invariant game.deductions == @deductions
    invariant game.ledger.sum(line => line.coins) + game.takings_to_come()
      == @ledger.sum(line => line.coins) + @takings_to_come()

    game.play(:end_year) catch _ { panic("a year can be ended until the game is over") }
  }

  game.fortune()
}

// Nothing calls the next four. This claims that a move changes the final fortune by its worth.
pub fn worth_is_honored(take game: Game, move: Move) -> Bool {
  claim result

  (shown, without) = (game.worth(move), game.final_fortune())
  supposed = game.supposing(move)
  game.play(move) catch _ { return true }
  if supposed is some(free) and move != :end_year {
    prove are_alike(free, game)
    proof alike_games_end_alike(free, game)
  }

  move is :hire(_, _, _) | :take_apprentice(_, _, _) | :stay_on(_) | :end_year
    or shown == game.final_fortune() - without
}

// This claims that a hire changes what's due by what it was said to bring.
pub fn hire_is_honored(take game: Game, move: Move) -> Bool {
  claim result

  (shown, before) = (game.brings_this_year(move), game.due())
  supposed = game.supposing(move)
  game.play(move) catch _ { return true }
  if supposed is some(free) and move != :end_year {
    prove are_alike(free, game)
  }

  move is not :hire(_, _, _) or shown == game.due() - before
}

// This claims that a new apprentice, or a cook's staying on, leaves every branch's line for this
// year as it was.
pub fn takings_are_unchanged(take game: Game, move: Move) -> Bool {
  claim result

  if move is not :take_apprentice(_, _, _) | :stay_on(_) { return true }
  before = game.takings()
  spec earlier = game
  game.play(move) catch _ { return true }
  after = game.takings()
  prove every line in before {
    game.plates_ordered(line.town, line.served) == earlier.plates_ordered(line.town, line.served)
  }

  prove every line in before {
    any other in after { other.cook == line.cook }
  }

  prove every line in after {
    any other in before { other.cook == line.cook }
  }

  prove every line in before {
    every other in after { other.cook != line.cook or other == line }
  }

  before.all(line => after.has(line)) and after.all(line => before.has(line))
}

// This claims that a branch with an apprentice never misses a year: after any move, it has takings
// to come, and its apprentice is either still waiting or at the stove.
pub fn apprentice_keeps_branch_open(take game: Game, move: Move, town: Town) -> Bool {
  claim result

  id = game.apprentice(town) else return true
  game.play(move) catch _ { return true }
  prove game.waits_in(id, town) or game.cooks_in(id, town)
  (game.apprentice(town) == id or game.working_cook(town) == id)
    and game.working_cook(town) is some(cook)
    and game.takings().any(line => line.town == town and line.cook == cook)
}

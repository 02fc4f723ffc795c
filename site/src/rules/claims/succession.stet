// Planning who has a stove next does a branch no harm. Nothing calls these functions. Each makes a
// move in any game, and claims that it returns true.
part of game

// A new apprentice, or a cook's staying on, leaves every branch's line for this year as it was.
pub fn takings_are_unchanged(take game: Game, move: Move) -> Bool {
  claim result

  if move is not :take_apprentice(_, _, _) | :stay_on(_) { return true }
  before = game.takings()
  spec earlier = game
  game.play(move) catch _ { return true }
  after = game.takings()
  prove every line in before {
    game.plates_ordered(line.town, line.served) == earlier.plates_ordered(line.town, line.served)
  }

  prove every line in before {
    any other in after { other.cook == line.cook }
  }

  prove every line in after {
    any other in before { other.cook == line.cook }
  }

  prove every line in before {
    every other in after { other.cook != line.cook or other == line }
  }

  before.all(line => after.has(line)) and after.all(line => before.has(line))
}

// A branch with an apprentice never misses a year: after any move, it has takings to come, and its
// apprentice is either still waiting or at the stove.
pub fn apprentice_keeps_branch_open(take game: Game, move: Move, town: Town) -> Bool {
  claim result

  id = game.apprentice(town) else return true
  game.play(move) catch _ { return true }
  prove game.waits_in(id, town) or game.cooks_in(id, town)
  (game.apprentice(town) == id or game.working_cook(town) == id)
    and game.working_cook(town) is some(cook)
    and game.takings().any(line => line.town == town and line.cook == cook)
}

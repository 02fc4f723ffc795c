// A card's worth and its figure for this year come true. Nothing calls these functions. Each makes
// a move in any game, and claims that it returns true.
part of game

// A move changes the final fortune by its worth.
pub fn worth_is_honored(take game: Game, move: Move) -> Bool {
  claim result

  (shown, without) = (game.worth(move), game.final_fortune())
  supposed = game.supposing(move)
  game.play(move) catch _ { return true }
  if supposed is some(free) and move != :end_year {
    prove are_alike(free, game)
    proof alike_games_end_alike(free, game)
  }

  move is :hire(_, _, _) | :take_apprentice(_, _, _) | :stay_on(_) | :end_year
    or shown == game.final_fortune() - without
}

// A hire changes what's due by what it was said to bring.
pub fn hire_is_honored(take game: Game, move: Move) -> Bool {
  claim result

  (shown, before) = (game.brings_this_year(move), game.due())
  supposed = game.supposing(move)
  game.play(move) catch _ { return true }
  if supposed is some(free) and move != :end_year {
    prove are_alike(free, game)
  }

  move is not :hire(_, _, _) or shown == game.due() - before
}

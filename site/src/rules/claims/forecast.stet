// A card's dumpling comes true. Nothing calls this function. It makes a move in any game, and
// claims that it returns true.
part of forecast

// Whoever pays for an offer gets the dumpling that it showed.
pub fn offer_is_honored(take game: Game, move: Move) -> Bool {
  claim result

  offer = forecast(game, move)
  spec before = game
  game.play(move) catch _ { return true }

  // These say who makes that dumpling, which spares the prover a long search.
  prove match move {
    :hire(town, _, _) => game.working_cook(town) == before.family.cooks.size
    :take_apprentice(town, _, _) => game.apprentice(town) == before.family.cooks.size
    :visit_home(town) | :retrain(town, _) => game.working_cook(town) == before.working_cook(town)
    :hand_over(town) => game.working_cook(town) == before.apprentice(town)
    :stay_on(_) | :end_year => true
  }

  match move {
    :hire(town, _, _) | :visit_home(town) | :retrain(town, _) | :hand_over(town) =>
      offer is some(shown) and game.menus().get(town) == shown.recipe
    :take_apprentice(town, _, _) => offer is some(shown)
      and game.apprentice(town).map(id => game.family.cooks[id].recipe()) == shown.recipe
    :stay_on(_) | :end_year => offer is none
  }
}

// What a player can look into in a town. Each errand has a button, which opens a dialog of offers.
import ./family { CookId }
import ./forecast { best_first }
import ./game { Game }
import ./moves { Move }
import ./towns { Town }
import ./valley { applicants_per_town }

pub type Errand = hire | visit_home | retrain | take_apprentice | hand_over | stay_on

// An errand's moves, which all cost the same. `teacher` is who would teach a new cook.
fn Errand.moves(self, game: Game, town: Town, teacher: CookId?) -> List<Move> {
  match self {
    :hire if teacher is some(id) =>
      List.filled_by(applicants_per_town, number => Move.hire(town, number, id))
    :take_apprentice if teacher is some(id) =>
      List.filled_by(applicants_per_town, number => Move.take_apprentice(town, number, id))
    :hire | :take_apprentice => []
    :visit_home => [:visit_home(town)]
    :retrain => game.retrainings(town)
    :hand_over => [:hand_over(town)]
    :stay_on => [:stay_on(town)]
  }
}

// The moves in the order of their cards. Ranking plays out the game, so it's too slow for `price`.
pub fn Errand.offers(self, game: Game, town: Town, teacher: CookId? = none) -> List<Move> {
  choices = @moves(game, town, teacher)
  if self == :retrain { best_first(game, choices) } else { choices }
}

// The price on an errand's button, or none if the errand makes no sense in this town.
pub fn Errand.price(self, game: Game, town: Town) -> Int? {
  // Any move will do, since they differ only in who is busy and who would leave too soon.
  move = try @moves(game, town, game.local_teachers(town).first()).first()
  makes_sense = match self {
    :hire | :visit_home | :retrain | :hand_over => game.is_conceivable(move)
    // These two are offered even if an apprentice would leave too soon, and the cards then say so.
    :take_apprentice => game.wants_apprentice(town)
    :stay_on => game.would_stay_on(town)
  }

  if makes_sense { game.price(move) } else { none }
}

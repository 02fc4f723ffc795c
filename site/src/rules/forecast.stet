// What a move would lead to, so that a player can see it before paying.
import ./family { Cook, Person }
import ./game { Game }
import ./market { Menus }
import ./moves { Move }
import ./recipe { Recipe }
import ./towns { Town }

part claims/forecast

// The changes are in coins a year for the whole chain, once travelers have tried the new recipe.
pub data Forecast {
  teacher: Cook,
  shown: Recipe,
  pupil: Person,
  recipe: Recipe,
  from_locals: Int,
  from_travelers: Int,
}

pub fn Forecast.gain(self) -> Int { @from_locals + @from_travelers }

// This is none for a move that has no pupil. It doesn't ask whether the move is allowed. An
// apprentice is counted as if they had the stove today.
pub fn forecast(game: Game, move: Move) -> Forecast? {
  (town, pupil) = match move {
    :take_apprentice(at, _, _) if game.working_cook(at) is none => return none
    :hire(at, applicant, _) | :take_apprentice(at, applicant, _) =>
      (at, game.applicants(at)[applicant])
    :visit_home(at) | :retrain(at, _) => (at, game.family.cooks[try game.working_cook(at)].person)
    :hand_over(at) => (at, game.family.cooks[try game.apprentice(at)].person)
    :stay_on(_) | :end_year => return none
  }

  (teacher, shown) = try lesson_behind(game, move)
  recipe = pupil.hands.reproduce(shown)
  var menus = game.menus()
  (locals_before, travelers_before) = settled_trade(game, town, menus)
  menus[town] = recipe
  (locals, travelers) = settled_trade(game, town, menus)
  Forecast {
    teacher,
    shown,
    pupil,
    recipe,
    from_locals: locals - locals_before,
    from_travelers: travelers - travelers_before,
  }
}

// The yearly figure on a move's card. Somebody who would never have the stove has none.
pub fn yearly_figure(game: Game, move: Move) -> Int? {
  if not game.has_next_year() or game.refusal(move) == :leaves_too_soon { return none }
  forecast(game, move)?.gain()
}

// The best of these moves' yearly figures. The last year has none, so it goes by that year's.
pub fn best_figure(game: Game, choices: [Move]) -> Int? {
  choices
    .filter_map(move => if game.has_next_year() {
      yearly_figure(game, move)
    } else {
      game.brings_this_year(move)
    })
    .max()
}

// The teacher, and what they show. An apprentice has had their lesson by the time of a handover,
// and their teacher may have changed recipe since.
fn lesson_behind(game: Game, move: Move) -> (Cook, Recipe)? {
  if move is :hand_over(town) {
    apprentice = game.family.cooks[try game.apprentice(town)]
    return (game.family.cooks[try apprentice.teacher], apprentice.shown)
  }

  teacher = try game.family.cooks.get(try move.teacher())
  (teacher, teacher.recipe())
}

// The best worth comes first. Ties go by the yearly figure, and otherwise keep their order.
pub fn best_first(game: Game, retrainings: [Move]) -> List<Move> {
  // A worth plays out the game, so each is only found once.
  ranks = retrainings.map(move => {
    worth = game.worth(move) else panic("a retraining that's on offer has a worth")
    yearly = forecast(game, move) else panic("a retraining that's on offer has a forecast")
    (move, (-worth, -yearly.gain()))
  })

  ranks.sorted_by(((_, rank)) => rank).map(((move, _)) => move)
}

// What locals and travelers would spend in a town and its neighbors, if these menus never changed.
// No other branch is touched by what that town serves.
fn settled_trade(game: Game, center: Town, menus: Menus) -> (Int, Int) {
  trades = ([center] + center.neighbors()).filter_map(
    town => menus.get(town).map(served => market.trade(game.valley, game.year, town, served, menus))
  )
  (trades.sum(it => it.from_locals()), trades.sum(it => it.from_travelers()))
}

// What a move costs in this game. moves.stet has the rates.
part of game

pub fn Game.price(self, move: Move) -> Int {
  claim result >= 0
  claim if move == :end_year { result == 0 }
  claim if move is :take_apprentice(_, _, _) { result == 100 }
  claim every id, cook in @family.cooks {
    if move is :hand_over(town) and @cooks_in(id, town) {
      result == 20 * (min(cook.person.last_year, 30) - @year + 1)
    }
  }

  claim if move is :stay_on(town) and @agrees_to_stay(town) {
    result == 30 * (@stays_through() - @year)
  }

  match move {
    :hire(town, _, _) => if @latest_cook(town) is none {
      moves.opening_price(town, @branch_count())
    } else {
      moves.successor_price
    }
    :visit_home(town) => moves.visit_price(town)
    :retrain(_, _) => moves.retraining_price
    :take_apprentice(_, _, _) => moves.apprentice_price
    :hand_over(town) => moves.pension(@stove_free_from(town) - @year)
    :stay_on(town) => moves.bonus(@years_added(town))
    :end_year => 0
  }
}

import ../rules/game { Game }
import ../rules/moves { Move }
import ../rules/towns { Town }
import ../selection { Errand }
import ./lesson_dialog { LessonDialog }

// The buttons for what can be done in a town. Looking is free, so they work with an empty purse.
pub view Errands(game: Game, town: Town) {
  <div class="errands">
    for errand in Errand.all {
      move = example_move(game, town, errand) else continue
      <button class.primary={errand == :hire} on.click={selection.open_errand(errand)}>
        "{label(errand, game.is_shuttered(town))} · {game.price(move).with_commas()}"
      </button>
    }
  </div>
  if selection.errand is some(errand) {
    <LessonDialog game={game} town={town} errand={errand} on.close={selection.close_errand()}/>
  }
}

table label(errand: Errand, is_shuttered: Bool) -> Str {
  :hire            | false => "Open a branch"
  :hire            | true  => "Hire a successor"
  :visit_home      | _     => "Visit home"
  :retrain         | _     => "Retrain"
  :take_apprentice | _     => "Take an apprentice"
  :hand_over       | _     => "Hand over the stove"
  :stay_on         | _     => "Ask to stay"
}

// One of an errand's moves, which all cost the same. It's none if the errand makes no sense here.
fn example_move(game: Game, town: Town, errand: Errand) -> Move? {
  moves: List<Move> = match errand {
    :hire => game.local_teachers(town).map(teacher => Move.hire(town, 0, teacher))
    :visit_home => [:visit_home(town)]
    :retrain => game.retrainings(town)
    // This is offered even if every applicant would leave too soon, and their cards then say so.
    :take_apprentice if game.wants_apprentice(town) =>
      return game.working_cook(town).map(cook => Move.take_apprentice(town, 0, cook))
    :take_apprentice => []
    :hand_over => [:hand_over(town)]
    // This is offered even if an apprentice couldn't wait so long, and the card then says so.
    :stay_on if game.would_stay_on(town) => return Move.stay_on(town)
    :stay_on => []
  }

  moves.first_where(move => game.is_conceivable(move))
}

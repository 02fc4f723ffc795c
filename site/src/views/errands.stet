import ../rules/errand { Errand }
import ../rules/game { Game }
import ../rules/towns { Town }
import ../selection
import ./errand_dialog { ErrandDialog }

// The buttons for what can be done in a town. Looking is free, so they work with an empty purse.
pub view Errands(game: Game, town: Town) {
  <div class="errands">
    for errand in Errand.all {
      price = errand.price(game, town) else continue
      <button class.primary={errand == :hire} on.click={selection.open_errand(errand)}>
        "{label(errand, game.is_shuttered(town))} · {price.with_commas()}"
      </button>
    }
  </div>
  if selection.errand is some(errand) {
    <ErrandDialog game={game} town={town} errand={errand} on.close={selection.close_errand()}/>
  }
}

table label(errand: Errand, is_shuttered: Bool) -> Str {
  :hire            | false => "Open a branch"
  :hire            | true  => "Hire a successor"
  :visit_home      | _     => "Visit home"
  :retrain         | _     => "Retrain"
  :take_apprentice | _     => "Take an apprentice"
  :hand_over       | _     => "Hand over the stove"
  :stay_on         | _     => "Ask to stay"
}

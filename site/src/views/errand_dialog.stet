// The dialog in which a player compares an errand's offers, and pays for one.
import widgets/dialog
import ../rules/errand { Errand }
import ../rules/family { CookId }
import ../rules/flavor { flavor_of }
import ../rules/forecast { best_figure }
import ../rules/game { Game }
import ../rules/moves { Move }
import ../rules/towns { Town }
import ../session
import ./dumpling { DumplingIcon }
import ./offer { Offer }
import ./words { signed, tenure }

pub view ErrandDialog(game: Game, town: Town, errand: Errand, on.close) {
  var teacher = first_free_teacher(game, town)

  fn choose(move: Move) {
    session.play(move)
    on.close()
  }

  <dialog.Dialog
    class="errand"
    class.single={errand is :visit_home | :hand_over | :stay_on}
    aria-labelledby="errand-title"
    on.close={on.close()}
  >
    <h2 id="errand-title" tabindex="-1" autofocus>{title(town, errand)}</h2>
    <p class="note">
      "{explanation(errand, game.has_next_year())} "
      "{town.label} likes it {flavor_of(game.valley.taste(town)).name} (◆)."
    </p>
    match errand {
      :hire | :take_apprentice => <TeacherChoice
        game={game}
        town={town}
        errand={errand}
        chosen={edit @teacher}
      />
      :visit_home | :retrain | :hand_over => <TermsOfWorth game={game} town={town}/>
      :stay_on => {}
    }
    <div class="offers">
      for i, move in errand.offers(game, town, teacher: @teacher) key i {
        <Offer game={game} town={town} move={move} on.accept={choose(move)}/>
      }
    </div>
    <footer>
      <p class="note">{footnote(errand, game.has_next_year())}</p>
      <button on.click={on.close()}>"Not now"</button>
    </footer>
  </dialog.Dialog>
}

fn title(town: Town, errand: Errand) -> Text {
  match errand {
    :hire => "Who will cook in {town.label}?"
    :visit_home => "A visit home"
    :retrain => "Who will retrain the cook in {town.label}?"
    :take_apprentice => "Who will be the apprentice in {town.label}?"
    :hand_over => "Handing over the stove"
    :stay_on => "Asking the cook to stay"
  }
}

table explanation(errand: Errand, has_next_year: Bool) -> Str {
  :hire            | true  => "Each would copy the teacher with their own hands. Three others will apply next year."
  :hire            | false => "Each would copy the teacher with their own hands."
  :visit_home      | _     => "Grandmother shows the recipe afresh, though the cook's hands are what they always were."
  :retrain         | _     => "The cook starts over from a new teacher's recipe. Their own pupils carry on as before."
  :take_apprentice | _     => "An apprentice learns now, and must stay longer than today's cook, or to the end. The figures compare them at the stove with that cook."
  :hand_over       | _     => "The cook retires at once, with a pension for each year that they had left, and the apprentice cooks this year."
  :stay_on         | _     => "The cook puts off retiring, for a bonus that comes out of your fortune. It takes nobody's time."
}

fn footnote(errand: Errand, has_next_year: Bool) -> Text {
  on_figures = if has_next_year {
    "Yearly figures are for the whole chain, on today's roads, once travelers have tried the recipe."
  } else {
    "Figures are for the whole chain."
  }

  match errand {
    :hire | :take_apprentice => "{on_figures} A teacher's figure is the best on their cards."
    :visit_home | :retrain | :hand_over => on_figures
    :stay_on => "Each cook agrees only once."
  }
}

view TermsOfWorth(game: Game, town: Town) {
  id = game.working_cook(town) else return
  cook = game.family.cooks.get(id) else return

  <p class="terms">
    "{cook.person.name} stays {tenure(cook.person)}. "
    "Worth is the change in your final fortune, after the price. "
    "It assumes that you make no later moves."
  </p>
}

fn first_free_teacher(game: Game, town: Town) -> CookId? {
  teachers = game.local_teachers(town)
  teachers.first_where(id => not game.is_busy(id)) else teachers.first()
}

view TeacherChoice(game: Game, town: Town, errand: Errand, edit chosen: CookId?) {
  <div class="teachers" role="group" aria-label="Teacher">
    "Taught by"
    for id in game.local_teachers(town) {
      cook = game.family.cooks.get(id) else continue
      best = best_figure(game, errand.offers(game, town, teacher: id))
      <button
        aria-label="Taught by {cook.person.name}"
        aria-describedby={if best is none { none } else { some("best-of-{id}") }}
        aria-pressed={@chosen == id}
        on.click={@chosen = id}
      >
        <DumplingIcon recipe={cook.recipe()} size={28}/>
        {cook.person.name}
        <small>
          if game.is_busy(id) { "busy" } else { {cook.person.town.label} }
        </small>
        if best is some(figure) { <b id="best-of-{id}">{signed(figure)}</b> }
      </button>
    }
  </div>
}

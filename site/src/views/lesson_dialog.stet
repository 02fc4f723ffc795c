// The dialog in which a player compares lessons, and pays for one.
import widgets/dialog
import ../rules/family { CookId }
import ../rules/flavor { flavor_of }
import ../rules/forecast { best_figure, ranked_retrainings }
import ../rules/game { Game }
import ../rules/moves { Move }
import ../rules/towns { Town }
import ../rules/valley { applicants_per_town }
import ../selection { Errand }
import ../session
import ./dumpling { DumplingIcon }
import ./offer { Offer, StayOffer }
import ./words { signed, tenure }

pub view LessonDialog(game: Game, town: Town, errand: Errand, on.close) {
  var teacher = first_free_teacher(game, town)

  fn choose(move: Move) {
    session.play(move)
    on.close()
  }

  <dialog.Dialog
    class="lesson"
    class.single={errand is :visit_home | :hand_over | :stay_on}
    aria-labelledby="lesson-title"
    on.close={on.close()}
  >
    <h2 id="lesson-title" tabindex="-1" autofocus>{title(town, errand)}</h2>
    <p class="note">
      "{explanation(errand)} "
      if errand == :hire and game.has_next_year() { "Three others will apply next year. " }
      "{town.label} likes it {flavor_of(game.valley.taste(town)).name} (◆)."
    </p>
    if errand is :hire | :take_apprentice {
      <TeacherChoice game={game} town={town} errand={errand} chosen={edit @teacher}/>
    } else if errand != :stay_on and game.working_cook(town) is some(id) {
      pupil = game.family.cooks[id].person
      <p class="terms">
        "{pupil.name} stays {tenure(pupil)}. "
        "Worth is the change in your final fortune, after the price. "
        "It assumes that you make no later moves."
      </p>
    }
    <div class="offers">
      for i, move in offers(game, town, errand, @teacher) key i {
        if move is :stay_on(_) {
          <StayOffer game={game} town={town} on.accept={choose(move)}/>
        } else {
          <Offer game={game} town={town} move={move} on.accept={choose(move)}/>
        }
      }
    </div>
    <footer>
      <p class="note">
        if errand == :stay_on {
          "Each cook agrees only once."
        } else if game.has_next_year() {
          "Yearly figures are for the whole chain, on today's roads, once travelers have tried the recipe."
        } else {
          "Figures are for the whole chain."
        }
        if errand is :hire | :take_apprentice { " A teacher's figure is the best on their cards." }
      </p>
      <button on.click={on.close()}>"Not now"</button>
    </footer>
  </dialog.Dialog>
}

fn title(town: Town, errand: Errand) -> Text {
  match errand {
    :hire => "Who will cook in {town.label}?"
    :visit_home => "A visit home"
    :retrain => "Who will retrain the cook in {town.label}?"
    :take_apprentice => "Who will be the apprentice in {town.label}?"
    :hand_over => "Handing over the stove"
    :stay_on => "Asking the cook to stay"
  }
}

table explanation(errand: Errand) -> Str {
  :hire            => "Each would copy the teacher with their own hands."
  :visit_home      => "Grandmother shows the recipe afresh, though the cook's hands are what they always were."
  :retrain         => "The cook starts over from a new teacher's recipe. Their own pupils carry on as before."
  :take_apprentice => "An apprentice learns now, and must stay longer than today's cook, or to the end. The figures compare them at the stove with that cook."
  :hand_over       => "The cook retires at once, with a pension for each year that they had left, and the apprentice cooks this year."
  :stay_on         => "The cook puts off retiring, for a bonus that comes out of your fortune. It takes nobody's time."
}

fn offers(game: Game, town: Town, errand: Errand, teacher: CookId?) -> List<Move> {
  match errand {
    :hire if teacher is some(id) =>
      List.filled_by(applicants_per_town, number => Move.hire(town, number, id))
    :take_apprentice if teacher is some(id) =>
      List.filled_by(applicants_per_town, number => Move.take_apprentice(town, number, id))
    :hire | :take_apprentice => []
    :visit_home => [:visit_home(town)]
    :retrain => ranked_retrainings(game, town)
    :hand_over => [:hand_over(town)]
    :stay_on => if game.would_stay_on(town) { [:stay_on(town)] } else { [] }
  }
}

fn first_free_teacher(game: Game, town: Town) -> CookId? {
  teachers = game.local_teachers(town)
  teachers.first_where(id => not game.is_busy(id)) else teachers.first()
}

view TeacherChoice(game: Game, town: Town, errand: Errand, edit chosen: CookId?) {
  <div class="teachers" role="group" aria-label="Teacher">
    "Taught by"
    for id in game.local_teachers(town) {
      cook = game.family.cooks.get(id) else continue
      best = best_figure(game, offers(game, town, errand, id))
      <button
        aria-label="Taught by {cook.person.name}"
        aria-describedby={if best is none { none } else { some("best-of-{id}") }}
        aria-pressed={@chosen == id}
        on.click={@chosen = id}
      >
        <DumplingIcon recipe={cook.recipe()} size={28}/>
        {cook.person.name}
        <small>
          if game.is_busy(id) { "busy" } else { {cook.person.town.label} }
        </small>
        if best is some(figure) { <b id="best-of-{id}">{signed(figure)}</b> }
      </button>
    }
  </div>
}

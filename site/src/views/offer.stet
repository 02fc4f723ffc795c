import ../rules/family { Person }
import ../rules/flavor { describe }
import ../rules/forecast { Forecast, forecast, yearly_figure }
import ../rules/game { Game, last_year }
import ../rules/moves { Move }
import ../rules/towns { Town }
import ./dumpling { DumplingIcon }
import ./hand { Hand, quirk }
import ./recipe_bars { RecipeBars }
import ./words { signed, tenure }

// The card for one move. It's withdrawn if a move in another tab leaves it nothing to show.
pub view Offer(game: Game, town: Town, move: Move, on.accept) {
  if move is :stay_on(_) {
    <StayCard game={game} town={town} on.accept={on.accept()}/>
  } else {
    <RecipeCard game={game} town={town} move={move} on.accept={on.accept()}/>
  }
}

// A move that brings a new dumpling: the teacher's, a pupil's hands, and what would come of them.
view RecipeCard(game: Game, town: Town, move: Move, on.accept) {
  outcome = forecast(game, move) else return
  (pupil, teacher) = (outcome.pupil, outcome.teacher.person)
  label = match move {
    :hire(_, _, _) => "Hire {pupil.name}"
    :take_apprentice(_, _, _) => "Take {pupil.name}"
    :hand_over(_) => "Hand over to {pupil.name}"
    else => "Learn from {teacher.name}"
  }

  <article class="sheet offer">
    <hgroup>
      if move is :retrain(_, _) {
        <h3>{teacher.name} <small>" of {teacher.town.label}"</small></h3>
      } else {
        <h3>{pupil.name} <small>" stays {tenure(pupil)}"</small></h3>
        <p class="note">{quirk(pupil.hands)}</p>
      }
    </hgroup>
    <div class="sum" aria-hidden="true">
      <DumplingIcon recipe={outcome.shown} size={42}/>
      "×"
      <Hand hands={pupil.hands} size={72}/>
      "="
      <DumplingIcon recipe={outcome.recipe} size={66}/>
    </div>
    <p class="outcome">{describe(outcome.recipe)}</p>
    <RecipeBars recipe={outcome.recipe} taste={game.valley.taste(town)}/>
    if move is :take_apprentice(_, _, _) and pupil.first_year <= last_year {
      <p class="note falls-free">"The stove falls free in year {pupil.first_year}."</p>
    }
    <Figures game={game} move={move} outcome={outcome}/>
    <PayButton game={game} move={move} label={label} on.accept={on.accept()}/>
  </article>
}

// Keeping a town's cook. Nothing is taught, so it has today's dumpling and no figures.
view StayCard(game: Game, town: Town, on.accept) {
  if not game.would_stay_on(town) { return }

  id = game.working_cook(town) else return
  cook = game.family.cooks.get(id) else return
  kept = Person { ..cook.person, last_year: game.last_year_if_kept(town) }

  <article class="sheet offer">
    <h3>{kept.name} <small>" would stay {tenure(kept)}"</small></h3>
    <div class="sum" aria-hidden="true"><DumplingIcon recipe={cook.recipe()} size={66}/></div>
    <p class="outcome">{describe(cook.recipe())}</p>
    <RecipeBars recipe={cook.recipe()} taste={game.valley.taste(town)}/>
    if game.apprentice(town) is some(next) and game.family.cooks.get(next) is some(apprentice) {
      <p class="note falls-free">
        "{apprentice.person.name}, the apprentice, stays {tenure(apprentice.person)} and "
        if kept.last_year < last_year {
          "would wait until year {kept.last_year + 1}."
        } else {
          "would only have the stove if it's handed over."
        }
      </p>
    }
    <PayButton game={game} move={:stay_on(town)} label="Keep {kept.name}" on.accept={on.accept()}/>
  </article>
}

// If the move is refused, the button is disabled and has the reason below it.
view PayButton(game: Game, move: Move, label: Str, on.accept) {
  refusal = game.refusal(move)

  <button class="primary" disabled={refusal is not none} on.click={on.accept()}>
    "{label} for {game.price(move).with_commas()}"
  </button>
  if refusal is some(reason) {
    <p class="note refusal">{reason.message(game.has_next_year())}</p>
  }
}

// A lesson or a handover leads with its worth, and a hire with its yearly figure while there's a
// year to come. Nothing leads an apprentice's card, since that depends on when they get the stove.
view Figures(game: Game, move: Move, outcome: Forecast) {
  <p class="forecast">
    if game.worth(move) is some(worth) {
      <Figure change={worth} leads={true}>"Worth {signed(worth)}"</Figure>
    }
    if yearly_figure(game, move) is some(gain) {
      <Figure change={gain} leads={move is :hire(_, _, _)}>"{signed(gain)} a year"</Figure>
      <span class="note">
        "{signed(outcome.from_locals)} from locals, {signed(outcome.from_travelers)} from travelers"
      </span>
    }
    if game.brings_this_year(move) is some(coins) {
      <Figure change={coins} leads={not game.has_next_year()}>"{signed(coins)} this year"</Figure>
    }
  </p>
}

// Only the figure that leads a card is in color.
view Figure(change: Int, leads: Bool, children: view()) {
  if leads {
    <strong class.gain={change > 0} class.loss={change < 0}>children()</strong>
  } else {
    <span>children()</span>
  }
}

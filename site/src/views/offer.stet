import ../rules/flavor { describe }
import ../rules/forecast { forecast }
import ../rules/game { Game }
import ../rules/moves { Move }
import ../rules/towns { Town }
import ./dumpling { DumplingIcon }
import ./hand { Hand, quirk }
import ./recipe_bars { RecipeBars }
import ./words { signed, tenure }

// One lesson that's on offer: a teacher's dumpling, a pupil's hands, and what would come of them.
pub view Offer(game: Game, town: Town, move: Move, on.accept) {
  outcome = forecast(game, move) else return
  (pupil, teacher) = (outcome.pupil, outcome.teacher.person)
  refusal = game.refusal(move)
  label = if move is :hire(_, _, _) { "Hire {pupil.name}" } else { "Learn from {teacher.name}" }

  <article class="sheet offer">
    <hgroup>
      if move is :retrain(_, _) {
        <h3>{teacher.name} <small>" of {teacher.town.label}"</small></h3>
      } else {
        <h3>{pupil.name} <small>" stays {tenure(pupil)}"</small></h3>
        <p class="note">{quirk(pupil.hands)}</p>
      }
    </hgroup>
    <div class="sum" aria-hidden="true">
      <DumplingIcon recipe={outcome.teacher.recipe()} size={42}/>
      "×"
      <Hand hands={pupil.hands} size={72}/>
      "="
      <DumplingIcon recipe={outcome.recipe} size={66}/>
    </div>
    <p class="outcome">{describe(outcome.recipe)}</p>
    <RecipeBars recipe={outcome.recipe} taste={game.valley.taste(town)}/>
    <p class="forecast">
      if move is :hire(_, _, _) {
        <Lead change={outcome.gain()}>"{signed(outcome.gain())} a year"</Lead>
        if game.brings_this_year(move) is some(coins) { <span>"{signed(coins)} this year"</span> }
      } else {
        if game.worth(move) is some(worth) { <Lead change={worth}>"Worth {signed(worth)}"</Lead> }
        <span>"{signed(outcome.gain())} a year"</span>
      }
      <span class="note">
        "{signed(outcome.from_locals)} from locals, {signed(outcome.from_travelers)} from travelers"
      </span>
    </p>
    <button class="primary" disabled={refusal is not none} on.click={on.accept()}>
      "{label} for {game.price(move).with_commas()}"
    </button>
    if refusal is some(reason) { <p class="note refusal">{reason.message()}</p> }
  </article>
}

// A card's leading figure, which is the only one in color.
view Lead(change: Int, children: view()) {
  <strong class.gain={change > 0} class.loss={change < 0}>children()</strong>
}

import widgets/dialog
import ../rules/family { grandmothers_last_year }
import ../rules/game { last_year, most_years_added }
import ../rules/market { Era }
import ../rules/moves { apprentice_price, bonus, pension }
import ../rules/recipe { Hands, original }
import ./dumpling { DumplingIcon }
import ./hand { Hand }

const big_thumbs = Hands { ginger: 118 }
const heavy_pinch = Hands { chili: 125 }

pub view HelpDialog(on.close) {
  <dialog.Dialog class="help" aria-label="The rules" on.close={on.close()}>
    <h2 tabindex="-1" autofocus>"“How much? A handful.”"</h2>
    <div class="example" aria-hidden="true">
      <DumplingIcon recipe={original} size={52}/>
      <Hand hands={big_thumbs} size={52}/>
      <DumplingIcon recipe={big_thumbs.reproduce(original)} size={52}/>
      <Hand hands={heavy_pinch} size={52}/>
      <DumplingIcon recipe={heavy_pinch.reproduce(big_thumbs.reproduce(original))} size={52}/>
    </div>
    <p>
      <b>"Hands bend the recipe. "</b>
      "A new cook copies a teacher nearby, accidents and all, and adds their own. "
      "One point is 1% of what Grandmother uses of one ingredient."
    </p>
    <p>
      <b>"Locals go by taste. "</b>
      "The nearer a dumpling is to theirs, the more plates they buy, at a coin each. "
      "Some towns prefer an accident."
    </p>
    <p>
      <b>"Travelers remember. "</b>
      "They also compare it with last year's dumpling in the town that they came from. "
      "Their numbers double in year {Era.coaches.first_year}, "
      "and again in year {Era.railway.first_year}."
    </p>
    <p>
      <b>"Lessons can be taken again. "</b>
      "Send a cook home to Grandmother, through year {grandmothers_last_year}, "
      "or have another cook retrain them. Each can give or take one lesson a year."
    </p>
    <p>
      <b>"Raise a successor. "</b>
      "An apprentice costs {apprentice_price}, learns now, and has the stove when the cook retires. "
      "They must stay longer than the cook, or to the end. "
      "Any cook but Grandmother can hand over early, for a pension of {pension(1)} for each year left."
    </p>
    <p>
      <b>"Keep a good cook. "</b>
      "In their last year, any cook but Grandmother can be asked, once, to stay {most_years_added} more years "
      "(none after year {last_year}), for a bonus of {bonus(1)} for each year added."
    </p>
    <p>
      <b>"You have thirty years. "</b>
      "Your fortune is all your takings, less visits, retraining, apprentices, pensions and bonuses. "
      "Branches and hired successors come only out of your purse."
    </p>
    <footer><button class="primary" on.click={on.close()}>"Back to the stove"</button></footer>
  </dialog.Dialog>
}

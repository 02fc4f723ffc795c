import ../rules/game { Game, last_year }
import ../rules/recipe { original }
import ../session
import ./dumpling { DumplingIcon }

pub view TopBar(game: Game) {
  <header>
    <h1><DumplingIcon recipe={original} size={40}/>"A Handful of Flour"</h1>
    <dl class="figures">
      <div>
        <dt>"Year"</dt><dd>"{min(game.year, last_year)}" <small>" of {last_year}"</small></dd>
      </div>
      <div><dt>"Purse"</dt><dd>{game.coins.with_commas()}</dd></div>
      <div tabindex="0" data-tip="Your score: all takings, less visits home and retraining">
        <dt>"Fortune"</dt><dd>{game.fortune().with_commas()}</dd>
      </div>
    </dl>
    if not game.is_over() {
      <div class="turn">
        <button class="primary" aria-label="End the year" on.click={session.play(:end_year)}>
          "End the year"
          <span class="due">"+{game.takings().sum(line => line.coins).with_commas()}"</span>
        </button>
      </div>
    }
  </header>
}

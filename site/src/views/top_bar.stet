import icons { Icon }
import ./help { HelpDialog }
import ./new_game { NewGameDialog }
import ../rules/game { Game, last_year }
import ../rules/recipe { original }
import ../session
import ./dumpling { DumplingIcon }

pub view TopBar(game: Game) {
  var shows_help = false
  var is_starting_over = false

  <header>
    <h1><DumplingIcon recipe={original} size={40}/>"A Handful of Flour"</h1>
    <div class="tools">
      <button class="ghost" aria-label="How to play" on.click={@shows_help = true}>
        <Icon name={icons.book_open}/><span class="wide-only">"How to play"</span>
      </button>
      <button
        class={if game.is_over() { "primary" } else { "ghost" }}
        aria-label="New game"
        on.click={@is_starting_over = true}
      >
        <Icon name={icons.sprout}/><span class="wide-only">"New game"</span>
      </button>
    </div>
    <dl class="figures">
      <div>
        <dt>"Year"</dt><dd>"{game.shown_year()}" <small>" of {last_year}"</small></dd>
      </div>
      <div><dt>"Purse"</dt><dd>{game.coins.with_commas()}</dd></div>
      <div
        tabindex="0"
        data-tip="Your score: all takings, less visits home, retraining, apprentices, pensions and bonuses"
      >
        <dt>"Fortune"</dt><dd>{game.fortune().with_commas()}</dd>
      </div>
    </dl>
    if not game.is_over() {
      <div class="turn">
        <button
          aria-label="Undo"
          data-tip="Undo a move from this year"
          disabled={not session.can_undo}
          on.click={session.undo()}
        >
          <Icon name={icons.undo_2}/>
        </button>
        // This can't be undone, so a double click counts once.
        <button
          class="primary"
          aria-label="End the year"
          on.click={if event.click_count != 2 { session.play(:end_year) }}
        >
          "End the year"
          <span class="due">"+{game.due().with_commas()}"</span>
        </button>
      </div>
    }
  </header>
  if @shows_help { <HelpDialog on.close={@shows_help = false}/> }
  if @is_starting_over {
    <NewGameDialog current={game.valley.number} on.close={@is_starting_over = false}/>
  }
}

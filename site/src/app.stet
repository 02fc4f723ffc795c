import widgets/toasts
import ./session
import ./tips { Tips }
import ./views/verdict { Verdict }
import ./views/timeline { Timeline }
import ./views/top_bar { TopBar }
import ./views/town_panel { TownPanel }
import ./views/board { Board, Picture }
import ./views/cook_table { CookTable }
import ./rules/game { Game }

view Page() {
  <div class="game light">
    <TopBar game={session.current}/>
    if session.is_save_unreadable {
      <p class="alert warning" role="alert">
        "Your saved game couldn't be read, so this is a new one. Playing it will replace the old one."
      </p>
    }
    <Main game={session.current} key="{session.games_started} {session.current.is_over()}"/>
    <Tips/>
    <toasts.ToastList/>
  </div>
}

// This starts over when the game ends or a new one begins, which brings up the right picture.
view Main(game: Game) {
  var shown = if game.is_over() { Picture.tasting } else { Picture.valley }

  <main>
    <Board game={game} shown={edit @shown}/>
    if @shown == :tasting {
      <Verdict game={game}/>
      <CookTable game={game}/>
    } else {
      <TownPanel game={game} town={session.selected}/>
    }
    <Timeline game={game}/>
  </main>
}

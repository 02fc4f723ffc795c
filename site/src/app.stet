import widgets/toasts
import ./selection
import ./session
import ./tips { Tips }
import ./views/verdict { Verdict }
import ./views/timeline { Timeline }
import ./views/top_bar { TopBar }
import ./views/town_panel { TownPanel }
import ./views/board { Board, Picture }
import ./views/cook_table { CookTable }
import ./rules/game { Game }

view Page() {
  <div class="game light">
    // A new key closes its dialogs, which would cover the warning.
    <TopBar game={session.current} key={session.games_displaced}/>
    if session.is_save_unreadable { <UnreadableWarning key={session.games_displaced}/> }
    <Main game={session.current} key="{session.games_started} {session.current.is_over()}"/>
    <Tips/>
    <toasts.ToastList/>
  </div>
}

// End the year can be pressed from anywhere on the page, so this brings itself into view.
view UnreadableWarning() {
  task come_into_view {
    Window.scroll("html", 0, 0)

    // After a reload, the browser goes back to its old place as it draws the first frame.
    for _ in 0..2 { _ = await Window.next_frame() }
    Window.scroll("html", 0, 0)
  }

  <p class="alert warning" role="alert">
    "Your saved game couldn't be read, so this is a new one. Playing it will replace the old one."
  </p>
}

// This starts over when the game ends or a new one begins, which brings up the right picture.
view Main(game: Game) {
  var shown = if game.is_over() { Picture.tasting } else { Picture.valley }

  <main>
    <Board game={game} shown={edit @shown}/>
    if @shown == :tasting {
      <Verdict game={game}/>
      <CookTable game={game}/>
    } else {
      <TownPanel game={game} town={selection.town}/>
    }
    <Timeline game={game}/>
  </main>
}

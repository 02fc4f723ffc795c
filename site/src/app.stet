import widgets/toasts
import widgets/tooltips
import ./session
import ./views/timeline { Timeline }
import ./views/top_bar { TopBar }
import ./views/town_panel { TownPanel }
import ./views/board { Board }

view Page() {
  <div class="game light">
    <TopBar game={session.current}/>
    <main>
      <Board game={session.current}/>
      <TownPanel game={session.current} town={session.selected}/>
      <Timeline game={session.current}/>
    </main>
    <tooltips.Tooltips/>
    <toasts.ToastList/>
  </div>
}

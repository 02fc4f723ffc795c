import widgets/toasts
import widgets/tooltips
import ./rules/news { news }
import ./session
import ./views/timeline { Timeline }
import ./views/top_bar { TopBar }
import ./views/town_panel { TownPanel }
import ./views/valley_map { ValleyMap }

view Page() {
  <div class="game light">
    <TopBar game={session.current}/>
    <main>
      <section class="sheet board">
        <header><p class="news" role="status">{news(session.current)}</p></header>
        <ValleyMap game={session.current}/>
      </section>
      <TownPanel game={session.current} town={session.selected}/>
      <Timeline game={session.current}/>
    </main>
    <tooltips.Tooltips/>
    <toasts.ToastList/>
  </div>
}

import widgets/toasts
import ./session
import ./views/top_bar { TopBar }
import ./views/town_panel { TownPanel }
import ./views/valley_map { ValleyMap }

view Page() {
  <div class="game light">
    <TopBar game={session.current}/>
    <main>
      <section class="sheet board"><ValleyMap game={session.current}/></section>
      <TownPanel game={session.current} town={session.selected}/>
    </main>
    <toasts.ToastList/>
  </div>
}

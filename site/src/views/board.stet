import widgets/tabs
import ../rules/game { Game }
import ../rules/news { news }
import ./family_tree { FamilyTree }
import ./tasting_chart { TastingChart }
import ./valley_map { ValleyMap }

pub table Picture | label: Str {
  valley          | "Valley"
  tree            | "Family tree"
  tasting         | "Tasting chart"
}

// The large picture, with its tabs and the year's news.
pub view Board(game: Game, edit shown: Picture) {
  <section class="sheet board">
    <header>
      <tabs.Tabs
        id="pictures"
        aria-label="Pictures"
        items={Picture.all}
        selected={@shown}
        on.select={@shown = value}
      >
        view label(picture) { {picture.label} }
      </tabs.Tabs>
      <p class="news" role="status">{news(game)}</p>
    </header>
    <tabs.Panel id="pictures" class="picture">
      match @shown {
        :valley => <ValleyMap game={game}/>
        :tree => <FamilyTree game={game}/>
        :tasting => <TastingChart game={game}/>
      }
    </tabs.Panel>
  </section>
}

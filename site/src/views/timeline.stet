// The thirty years as bars, each divided by the flavors that earned it.
import ../rules/family { grandmothers_last_year }
import ../rules/flavor { Flavor }
import ../rules/game { Game, last_year }
import ../rules/market { Era }
import ../rules/tasting { takings_by_flavor }

const landmarks: List<(Int, Text)> = [
  (Era.coaches.first_year, "Coaches"),
  (grandmothers_last_year, "Last visit"),
  (Era.railway.first_year, "Railway"),
]

fn total(parts: [(Flavor, Int)]) -> Int { parts.sum(((_, coins)) => coins) }

pub view Timeline(game: Game) {
  live years = List.filled_by(last_year, index => takings_by_flavor(game, index + 1))
  live best = @years.map(parts => total(parts)).max() else 0

  <section class="sheet timeline">
    <header>
      <h2>"Takings by flavor"</h2>
      <ul class="note flavors">
        for flavor in Flavor.all {
          <li><i style.background-color={flavor.color}></i>{flavor.name}</li>
        }
      </ul>
    </header>
    <ol>
      for index, parts in @years key index {
        year = index + 1
        <li class.now={year == game.year}>
          if year < game.year {
            <Bar year={year} parts={parts} best={@best}/>
          } else {
            <div class="bar"></div>
          }
          <span class="year">"{year}"</span>
          for (when, label) in landmarks key when {
            if when == year { <span class="landmark">{label}</span> }
          }
        </li>
      }
    </ol>
  </section>
}

view Bar(year: Int, parts: [(Flavor, Int)], best: Int) {
  label = "Year {year}: {total(parts).with_commas()} coins"

  <div class="bar" role="img" tabindex="0" aria-label={label} data-tip={label}>
    for (flavor, coins) in parts key flavor {
      <i
        class={flavor.name}
        style.height="{100 * coins / best}%"
        style.background-color={flavor.color}
      ></i>
    }
  </div>
}

import ../rules/diner { recognition }
import ../rules/flavor { Flavor, flavor_of }
import ../rules/game { Game }
import ../rules/market { Menus }
import ../rules/moves { opening_price }
import ../rules/recipe { distance }
import ../rules/towns { Town, roads }
import ../selection
import ./dumpling { Dumpling }
import ./scenery { Scenery }

table position(town: Town) -> (Int, Int) {
  :old_well      => (115, 265)
  :plum_ford     => (265, 135)
  :tea_steps     => (125, 460)
  :reed_mill     => (285, 375)
  :bell_hill     => (450, 65)
  :three_bridges => (420, 250)
  :lotus_lake    => (450, 470)
  :lantern_city  => (610, 170)
  :kiln_town     => (590, 355)
  :salt_marsh    => (700, 480)
  :pine_fort     => (765, 65)
  :heron_port    => (785, 280)
}

pub view ValleyMap(game: Game) {
  live menus = game.menus()

  <div class="scroller">
    <svg viewBox="0 0 900 560" role="group" aria-label="Map of the valley">
      <Scenery/>
      for i, (from, to) in roads key i { <Road from={from} to={to} menus={@menus}/> }
      for town in Town.all { <TownMarker game={game} town={town}/> }
    </svg>
  </div>
  <p class="note legend">
    "Roofs show what a town likes. A number on a road is how far apart its two recipes are: travelers "
    <b class="gain">"reward 20 or less"</b>
    " and "
    <b class="loss">"punish 28 or more"</b>
    "."
  </p>
}

view Road(from: Town, to: Town, menus: Menus) {
  ((x1, y1), (x2, y2)) = (position(from), position(to))
  course = "M{x1} {y1}L{x2} {y2}"

  if menus.get(from) is some(here) and menus.get(to) is some(there) {
    plates = recognition(here, there)
    <g class="road" class.alike={plates > 0} class.unalike={plates < 0}>
      <path class="paving" d={course}/>
      <path class="walkers" d={course}/>
      <circle cx={(x1 + x2) / 2} cy={(y1 + y2) / 2} r="13"/>
      <text x={(x1 + x2) / 2} y={(y1 + y2) / 2 + 4}>"{distance(here, there)}"</text>
    </g>
  } else {
    <path class="track" d={course}/>
  }
}

// What a town's tag says, if it has one.
fn tag(game: Game, town: Town) -> Text? {
  if game.working_cook(town) is some(id) {
    return "{game.family.name(id)} +{game.trade(town, game.family.cooks[id].recipe()).coins()}"
  }

  if game.is_over() or game.local_teachers(town).is_empty() { return none }
  if game.latest_cook(town) is not none { return "Needs a cook" }
  "Open for {opening_price(town, game.branch_count()).with_commas()}"
}

view TownMarker(game: Game, town: Town) {
  (x, y) = position(town)
  liked = flavor_of(game.valley.taste(town))
  status = tag(game, town)

  <g
    class="town"
    class.ready={game.can_hire(town)}
    class.shuttered={game.is_shuttered(town)}
    id="town-{town.name}"
    transform="translate({x} {y})"
    role="button"
    tabindex="0"
    aria-label={town.label}
    aria-describedby="about-{town.name}"
    aria-pressed={selection.town == town}
    on.click={selection.pick(town)}
    on.keydown.enter={selection.pick(town)}
    on.keydown.space.prevent={selection.pick(town)}
  >
    <circle class="halo" r="44"/>
    <Houses count={town.households / 3 + 1} liked={liked}/>
    if game.latest_cook(town) is none {
      <circle class="plot" r="13"/>
    } else {
      <circle class="basket" r="27"/>
    }
    if game.working_cook(town) is some(id) {
      <g class="served"><Dumpling recipe={game.family.cooks[id].recipe()}/></g>
    }
    <text class="name" y="46">{town.label}</text>
    <g id="about-{town.name}">
      <text class="liking" y="61">"likes it {liked.name}"</text>
      if status is some(words) {
        width = 18 + 7 * words.size
        // The click goes on to the town, which selects it.
        <g
          class="tag"
          role="presentation"
          on.click={if game.can_hire(town) { selection.open_errand(:hire) }}
        >
          <rect x={-width / 2} y="-53" width={width} height="21" rx="10"/>
          <text y="-38">{words}</text>
        </g>
      }
      if game.apprentice(town) is not none { <Badge word="apprentice"/> }
      if game.is_about_to_shut(town) { <Badge word="retiring"/> }
    </g>
  </g>
}

// A word on who will have the stove next, beside the basket.
view Badge(word: Literal) {
  <g class="badge {word}">
    <rect x="19" y="-29" width="64" height="16" rx="8"/>
    <text x="51" y="-17.5">{word}</text>
  </g>
}

const house_spots = [(-37, 14), (37, 14), (-50, 2), (50, 2), (64, 16)]

view Houses(count: Int, liked: Flavor) {
  for i, (x, y) in house_spots[..count].reversed() key i {
    <g class="house" transform="translate({x} {y})">
      <path d="M-9 -4V8H9V-4M-2 8V2H2V8" fill="#fffbf1"/>
      <path d="M-14 -5Q-8 -7 -6 -14H6Q8 -7 14 -5Q0 -1 -14 -5Z" fill={liked.color}/>
    </g>
  }
}

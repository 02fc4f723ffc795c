import ../rules/family { CookId }
import ../rules/flavor { describe }
import ../rules/game { Game }
import ../rules/tree_layout { columns }
import ./dumpling { Dumpling }
import ./hand { quirk }
import ./words { lineage }

const column_width = 84.0
const generation_height = 100.0

pub view FamilyTree(game: Game) {
  cooks = game.family.cooks
  places = columns(game.family)
  column_count = (places.max() else 0.0) + 1.0
  width = max(900.0, column_count * column_width)
  points = List.filled_by(
    cooks.size,
    id => (
      (places[id] + 0.5) * width / column_count,
      45.0 + F64(cooks[id].generation) * generation_height,
    ),
  )
  height = max(560.0, (points.map(point => point.1).max() else 0.0) + 65.0)

  <div class="scroller">
    <svg viewBox="0 0 {width} {height}" role="group" aria-label="Who teaches whom">
      for id, cook in cooks key id {
        teacher = cook.teacher else continue
        ((x1, y1), (x2, y2)) = (points[teacher], points[id])
        <path
          class="teaching"
          class.outdated={cook.shown != cooks[teacher].recipe()}
          d="M{x1} {y1 + 52.0}v12H{x2}V{y2 - 22.0}"
        />
      }
      for id, (x, y) in points key id {
        <g class="place" transform="translate({x} {y})"><Relative game={game} id={id}/></g>
      }
      if cooks.size == 1 {
        <text x="450" y="160">
          "She hasn't taught anyone yet. Open a branch, and the tree will grow."
        </text>
      }
    </svg>
  </div>
  <p class="note legend">
    "Each cook hangs from their current teacher. A dashed line means that the teacher's recipe has changed since the lesson."
  </p>
}

view Relative(game: Game, id: CookId) {
  cook = game.family.cooks.get(id) else return
  is_apprentice = game.is_apprentice(id)
  is_retired = not is_apprentice and game.working_cook(cook.person.town) != id
  about = "{quirk(cook.person.hands)}. Makes it {describe(cook.recipe())}."
    + if is_apprentice { " Apprentice in {cook.person.town.label}." } else { "" }

  <g
    class.retired={is_retired}
    class.apprentice={is_apprentice}
    role="img"
    tabindex="0"
    aria-label="{lineage(game.family, id)}. {about}"
    data-tip={about}
  >
    <g class="portrait"><Dumpling recipe={cook.recipe()}/></g>
    <text class="name" y="34">{cook.person.name}</text>
    <text class="post" y="47">
      if is_apprentice {
        "apprentice"
      } else if is_retired {
        "retired"
      } else {
        {cook.person.town.label}
      }
    </text>
  </g>
}

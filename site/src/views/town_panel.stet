import ../rules/family { CookId }
import ../rules/flavor { describe, flavor_of }
import ../rules/game { Game, last_year }
import ../rules/towns { Town }
import ./diners { Diners }
import ./dumpling { DumplingIcon }
import ./errands { Errands }
import ./hand { Hand, quirk }
import ./recipe_bars { RecipeBars }
import ./words { lineage, tenure }

pub view TownPanel(game: Game, town: Town) {
  taste = game.valley.taste(town)

  <aside id="town-panel" class="sheet" tabindex="-1" aria-label="About {town.label}">
    <hgroup>
      <h2 id="town-name">{town.label}</h2>
      <p class="note">"{town.households} households, who like it {flavor_of(taste).name}"</p>
    </hgroup>
    if game.working_cook(town) is some(id) {
      served = game.family.cooks[id].recipe()
      <CookCard game={game} id={id}/>
      <section><RecipeBars recipe={served} taste={taste}/><BarsKey/></section>
      <Diners trade={game.trade(town, served)} served={served}/>
    } else {
      <section><RecipeBars recipe={none} taste={taste}/><BarsKey/></section>
      <p class="vacancy">{vacancy(game, town)}</p>
    }
    if game.apprentice(town) is some(id) { <ApprenticeCard game={game} id={id}/> }
    <Errands game={game} town={town}/>
  </aside>
}

view BarsKey() {
  <p class="note key">"The middle is Grandmother's. ◆ is the town's taste."</p>
}

view CookCard(game: Game, id: CookId) {
  cook = game.family.cooks.get(id) else return

  <section class="cook">
    <DumplingIcon recipe={cook.recipe()} size={56}/>
    <div>
      <h3>{cook.person.name} <small>" {tenure(cook.person)}"</small></h3>
      <p>
        "Makes it {describe(cook.recipe())}, {cook.recipe().drift().with_noun("point", "points")} astray"
      </p>
      <p class="note">{quirk(cook.person.hands)}</p>
    </div>
    <Hand hands={cook.person.hands} size={52}/>
    if cook.teacher is not none { <p class="note lineage">{lineage(game.family, id)}</p> }
  </section>
}

view ApprenticeCard(game: Game, id: CookId) {
  apprentice = game.family.cooks.get(id) else return
  teacher = apprentice.teacher else return
  person = apprentice.person

  <section class="apprentice">
    <DumplingIcon recipe={apprentice.recipe()} size={44}/>
    <div>
      <h3>{person.name} <small>" apprentice, stays {tenure(person)}"</small></h3>
      <p>"Taught by {game.family.name(teacher)}, and makes it {describe(apprentice.recipe())}"</p>
      if person.first_year <= last_year {
        <p class="note">"Has the stove from year {person.first_year}"</p>
      } else if not game.is_over() {
        <p class="note">"Only has the stove if it's handed over"</p>
      }
    </div>
  </section>
}

fn vacancy(game: Game, town: Town) -> Text {
  if game.is_over() { return "Nobody was cooking here at the end." }
  if game.latest_cook(town) is some(id) {
    "{game.family.name(id)} has retired, and the shutters stay down until you hire a successor."
  } else if game.local_teachers(town).is_empty() {
    "The recipe travels by road. Open a branch in a neighboring town first."
  } else {
    "There's an empty shop here, and a cook one road away who could teach the recipe."
  }
}

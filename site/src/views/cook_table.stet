import fields
import extra/data_table { column }
import ../rules/flavor { describe }
import ../rules/game { Game }
import ../rules/tasting { earnings }

data CookRow {
  name: Text,
  town: Text,
  teacher: Text,
  generation: Int,
  flavor: Text,
  drift: Int,
  earned: Int,
}

pub CookRow is fields.Fields

fn rows(game: Game) -> List<CookRow> {
  earned = earnings(game)
  List.filled_by(earned.size, id => {
    cook = game.family.cooks[id]
    CookRow {
      name: cook.person.name + if game.is_apprentice(id) { " (apprentice)" } else { "" },
      town: cook.person.town.label,
      teacher: cook.teacher.map(teacher => game.family.name(teacher)) else "nobody",
      generation: cook.generation,
      flavor: describe(cook.recipe()),
      drift: cook.recipe().drift(),
      earned: earned[id],
    }
  })
}

pub view CookTable(game: Game) {
  live columns = [
    column("name", "Cook", cell_class: "wrap"),
    column("town", "Branch"),
    column("teacher", "Teacher"),
    column("flavor", "Flavor", cell_class: "wrap"),
    column("generation", "Generation"),
    column("drift", "Points astray"),
    column("earned", "Coins earned"),
  ]
  live cooks = data_table.table(
    rows(game),
    row => row.name,
    @columns,
    default_sort: "-earned",
    is_paged: false,
  )

  <section class="sheet">
    <data_table.Table table={@cooks} label="Every cook" style.max-height="28rem">
      view cell(row, field) {
        if field == "earned" { {row.earned.with_commas()} } else { {@cooks.cell_text(row, field)} }
      }
    </data_table.Table>
  </section>
}

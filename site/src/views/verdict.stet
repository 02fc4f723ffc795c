import ../rules/game { Game }
import ../rules/tasting { Rank, awards, rank_of, takings_from_accidents }
import ./dumpling { DumplingIcon }

// What goes beside the tasting chart: a rank, the sums behind it, and the honors.
pub view Verdict(game: Game) {
  rank = rank_of(game.fortune())
  accidents = takings_from_accidents(game)

  <aside class="sheet verdict" aria-label="The verdict">
    <hgroup>
      <p class="note">
        if game.is_over() { "After thirty years" } else { "So far" }
        " in valley {game.valley.number}"
      </p>
      <h2>{rank.title}</h2>
    </hgroup>
    if game.is_over() { <p class="remark"><q>{rank.remark}</q>" — Grandmother"</p> }
    <dl class="sums">
      <div>
        <dt>"Faithful dumplings"</dt><dd>{(game.total_takings() - accidents).with_commas()}</dd>
      </div>
      <div><dt>"Accidents"</dt><dd>{accidents.with_commas()}</dd></div>
      <div>
        <dt>"Less visits, retraining, apprentices, pensions and bonuses"</dt>
        <dd>{game.deductions.with_commas()}</dd>
      </div>
      <div class="total"><dt>"Your fortune"</dt><dd>{game.fortune().with_commas()}</dd></div>
    </dl>
    if Rank.all.get(Int(rank) + 1) is some(next) {
      <p class="note next">"“{next.title}” takes {next.least_fortune.with_commas()}."</p>
    }
    for award in awards(game) key award.title {
      cook = game.family.cooks.get(award.cook) else continue
      <section class="award">
        <DumplingIcon recipe={cook.recipe()} size={48}/>
        <div>
          <h3>{award.title}</h3>
          <p><b>{cook.person.name}</b>" of {cook.person.town.label}, {award.reason}"</p>
        </div>
      </section>
    }
  </aside>
}

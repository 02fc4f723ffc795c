import ./players { Player }
import ./towns { home }
import ./sample_games { wait_until }

// It's year 8. Grandmother taught cook 1 in Plum Ford, who taught cook 2 in Bell Hill, and she
// taught cook 3 in Tea Steps too.
fn small_chain() -> Game {
  var game = Game(1)
  game.play(:hire(:plum_ford, 0, grandmother))
  wait_until(edit game, 4)
  game.play(:hire(:bell_hill, 0, 1))
  wait_until(edit game, 6)
  game.play(:hire(:tea_steps, 0, grandmother))
  wait_until(edit game, 8)
  game
}

test "opening a branch costs its price, and the year's end pays for every plate" {
  var game = Game(1)
  game.play(:hire(:plum_ford, 2, grandmother))
  expect game.coins == 200 - 132
  served = game.valley.applicants(1, :plum_ford)[2].hands.reproduce(recipe.original)
  plates = game.trade(home, recipe.original).coins() + game.trade(:plum_ford, served).coins()
  game.play(:end_year)
  expect (game.year, game.coins) == (2, 68 + plates)
}

test "a branch costs more in a larger town, and for a larger chain, even if that's shuttered" {
  var game = small_chain()
  wait_until(edit game, each(8, 25))
  expect game.price(:hire(:reed_mill, 0, grandmother)) == 528
  expect game.price(:hire(:lantern_city, 0, 2)) == 1_056
}

test "a cook has time for one lesson a year, as teacher or as pupil" {
  var game = Game(1)
  game.play(:hire(:tea_steps, 0, grandmother))
  expect game.refusal(:hire(:reed_mill, 0, grandmother)) == :busy("Grandmother")
  expect game.refusal(:hire(:reed_mill, 0, 1)) == :busy(game.family.name(1))
  game.play(:end_year)
  expect game.busy.is_empty()
  wait_until(edit game, 4)
  expect game.refusal(:hire(:reed_mill, 0, each(0, 1))) is none
}

test "a visit or a retraining takes up the year of both its teacher and its pupil" {
  var game = small_chain()
  teacher = each(grandmother, 3)
  (lesson, another) = if teacher == grandmother {
    (Move.visit_home(:bell_hill), Move.visit_home(:plum_ford))
  } else {
    (Move.retrain(:bell_hill, teacher), Move.retrain(:plum_ford, teacher))
  }

  game.play(lesson)
  expect game.refusal(another) == :busy(game.family.name(teacher))
  expect game.refusal(:hire(:reed_mill, 0, teacher)) == :busy(game.family.name(teacher))
  expect game.refusal(:hire(:lantern_city, 0, 2)) == :busy(game.family.name(2))
  expect game.refusal(:retrain(:bell_hill, 1)) == :busy(game.family.name(2))
  game.play(:end_year)
  expect game.refusal(another) is none
}

test "each bad move is refused for its own reason" {
  game = small_chain()
  expect game.refusal(:hire(:three_bridges, 0, grandmother)) == :out_of_reach
  expect game.refusal(:hire(:reed_mill, 0, 99)) == :out_of_reach
  expect game.refusal(:retrain(:bell_hill, each(0, 99))) == :out_of_reach
  expect game.refusal(:hire(home, 0, 1)) == :stove_taken
  expect game.refusal(:retrain(home, 1)) == :grandmother_stays
  expect game.refusal(:retrain(:plum_ford, each(1, 2))) == :own_descendant
  expect game.refusal(:visit_home(:pine_fort)) == :no_cook
}

test "a move that you can't afford says what's missing" {
  var game = Game(1)
  game.play(:hire(:plum_ford, 0, grandmother))
  game.play(:end_year)
  expect game.refusal(:hire(:three_bridges, 0, 1)) == :too_poor(352 - game.coins)
}

test "a visit home makes Grandmother the teacher, which frees a pupil to retrain their old one" {
  var game = small_chain()
  coins = game.coins
  game.play(:visit_home(:bell_hill))
  expect (game.family.line(2), game.coins) == ([2, 0], coins - 60)
  game.play(:end_year)
  game.play(:retrain(:plum_ford, 2))
  expect game.family.line(1) == [1, 2, 0]
}

test "travelers remember the old recipe for a year after a lesson" {
  var game = small_chain()
  before = game.family.cooks[2].recipe()
  game.play(:retrain(:bell_hill, 3))
  expect game.menus().get(:bell_hill) != before and game.remembered().get(:bell_hill) == before
  game.play(:end_year)
  expect game.remembered() == game.menus()
}

test "a branch earns nothing once its cook retires, until they've taught a successor" {
  var game = small_chain()
  wait_until(edit game, game.valley.applicants(1, :plum_ford)[0].years)
  expect game.working_cook(:plum_ford) == 1
  game.play(:end_year)
  expect game.takings().all(line => line.town != :plum_ford)
  expect game.price(:hire(:plum_ford, 1, 1)) == 60
  game.play(:hire(:plum_ford, 1, 1))
  expect game.working_cook(:plum_ford) == 4
}

test "a cook who has retired retrains nobody, though they can still teach a new cook next door" {
  var game = small_chain()
  wait_until(edit game, game.family.cooks[1].person.last_year)
  expect game.refusal(:retrain(:tea_steps, 1)) is none
  game.play(:end_year)
  expect game.working_cook(:tea_steps) == 3
  expect game.refusal(:retrain(:tea_steps, 1)) == :out_of_reach
  expect game.refusal(:hire(:three_bridges, 0, 1)) is none

  // That ends when they have a successor.
  game.play(:hire(:plum_ford, 0, grandmother))
  expect game.refusal(:hire(:three_bridges, 0, 1)) == :out_of_reach
}

test "Grandmother cooks and takes visitors for twenty years" {
  var game = small_chain()
  wait_until(edit game, 19)
  game.play(:hire(:plum_ford, 0, 1))
  wait_until(edit game, 20)
  expect game.refusal(:visit_home(:plum_ford)) is none
  wait_until(edit game, 21)
  expect game.refusal(:visit_home(:plum_ford)) == :grandmother_retired
  expect not game.is_conceivable(:visit_home(:plum_ford))
  expect game.refusal(:hire(home, 0, grandmother)) is none
}

test "a town can hire as long as one of its teachers is free" {
  var game = small_chain()
  wait_until(edit game, 9)
  game.play(:visit_home(:bell_hill))
  expect game.can_hire(:reed_mill) and not game.can_hire(:lantern_city)
  game.play(:retrain(:plum_ford, 3))
  expect not game.can_hire(:reed_mill)
}

test "nothing can be done after thirty years" (move: Move) {
  var game = Game(1)
  wait_until(edit game, 31)
  expect game.refusal(move) == :game_over
}

test "no refusal speaks of next year if there isn't one" (refusal: Refusal) {
  named = if refusal is :busy(_) { Refusal.busy("Kai") } else { refusal }
  expect not named.message(false).contains("next year")
}

// The diners' rules as README.md gives them, written apart from the code that's being checked.
fn model_takings(land: Valley, ledger: [Takings], line: Takings) -> Int {
  served = amounts(line.served)
  var coins = land.households(line.town).sum(taste => max(0, 20 - gap(amounts(taste), served) / 3))
  travelers = if line.year >= 23 { 4 } else if line.year >= 9 { 2 } else { 1 }
  for other in ledger {
    is_neighbor =
      towns.roads.has((other.town, line.town)) or towns.roads.has((line.town, other.town))
    if other.year != line.year - 1 or not is_neighbor { continue }
    (here, there) = (amounts(land.taste(line.town)), amounts(land.taste(other.town)))
    taste = List.filled_by(4, i => (here[i] + there[i]) / 2)
    coins += travelers
      * max(0, 23 - gap(taste, served) / 3 - gap(amounts(other.served), served) / 7)
  }

  coins
}

fn amounts(of: Recipe) -> List<Int> { [of.flour, of.pork, of.ginger, of.chili] }
fn gap(a: [Int], b: [Int]) -> Int { [0, 1, 2, 3].sum(i => (a[i] - b[i]).abs()) }

test "the ledger of a random game matches a plain model" {
  set_time_limit(120s)
  number = each(1..=12)
  (game, _) = each(Player.random, Player.random_with_apprentices).play(number)
  for line in game.ledger {
    expect line.coins == model_takings(game.valley, game.ledger, line)
  }
}

// Who cooks when, as README.md has it. This follows the moves, and knows nothing of first years.
test "each year of a random game is credited to whoever a plain model has at the stove" {
  set_time_limit(120s)
  number = each(1..=12)
  (game, made) = each(Player.random_with_apprentices, Player.random_with_stays).play(number)
  var cooks = Map.of([home], town => (town, 0)), apprentices = Map<Town, Int>()
  var last_years: List<Int> = [20], year = 1, paid = 0, credits = List<(Int, Town, Int)>()
  for move in made {
    match move {
      :hire(town, applicant, _) => {
        cooks[town] = last_years.size
        last_years.push(year + game.valley.applicants(year, town)[applicant].years - 1)
      }
      :take_apprentice(town, applicant, _) => {
        apprentices[town] = last_years.size
        last_years.push(year + game.valley.applicants(year, town)[applicant].years - 1)
        paid += 100
      }
      :hand_over(town) => {
        cook = cooks.get(town) else panic("a handover needs a cook")
        paid += 20 * (min(30, last_years[cook]) - year + 1)
        cooks[town] = apprentices.swap_remove(town) else panic("a handover needs an apprentice")
      }
      :stay_on(town) => {
        cook = cooks.get(town) else panic("staying on needs a cook")
        for _ in 0..3 {
          if last_years[cook] == 30 { break }
          last_years[cook] += 1
          paid += 30
        }
      }
      :visit_home(town) => paid += 30 * town.roads_from_home
      :retrain(_, _) => paid += 200
      :end_year => {
        for town in Town.all {
          cook = cooks.get(town) else continue
          credits.push((year, town, cook))
          if last_years[cook] > year { continue }
          _ = cooks.swap_remove(town)
          if apprentices.swap_remove(town) is some(next) { cooks[town] = next }
        }

        year += 1
      }
    }
  }

  expect game.ledger.map(line => (line.year, line.town, Int(line.cook))) == credits
  expect game.fortune() == game.ledger.sum(line => line.coins) - paid
}

// Each year's takings from now to the end, if the cooks make these recipes until they retire, and
// their apprentices then take over. The cook in `handed_over` retires at once.
fn model_years(game: Game, recipes: [Recipe], handed_over: Town? = none) -> List<Int> {
  var lines = game.ledger.filter(line => line.year == game.year - 1), totals = List<Int>()
  for year in game.year..=30 {
    year_before = replace(edit lines, [])
    for town in Town.all {
      cook = if town == handed_over { none } else { game.working_cook(town) }
      id = [cook, game.apprentice(town)]
          .filter_map(it => it)
          .first_where(it => game.family.cooks[it].person.last_year >= year)
        else continue
      line = Takings { year, town, cook: id, served: recipes[id], coins: 0 }
      lines.push(Takings { ..line, coins: model_takings(game.valley, year_before, line) })
    }

    totals.push(lines.sum(line => line.coins))
  }

  totals
}

// Each town's visit home and retrainings, with any that only wait on coins or on somebody's time.
fn lessons_on_offer(game: Game) -> List<(CookId, Move)> {
  var lessons = List<(CookId, Move)>()
  for town in Town.all {
    pupil = game.working_cook(town) else continue
    for move in game.retrainings(town) + [Move.visit_home(town)] {
      if game.is_conceivable(move) { lessons.push((pupil, move)) }
    }
  }

  lessons
}

// Twelve random games, as they stood before each move. Eight have apprentices, and four of those
// have cooks who stay on.
fn moments_of_random_games() -> List<Game> {
  var moments = List<Game>()
  for number in 1..=4 {
    for player in [Player.random, :random_with_apprentices, :random_with_stays] {
      var game = Game(number)
      for move in player.play(number).1 {
        moments.push(game)
        game.play(move)
      }
    }
  }

  moments
}

test "every lesson's worth in a random game matches a plain model, even if it has to wait" {
  set_time_limit(120s)
  var refusals = List<Refusal?>()
  for game in moments_of_random_games() {
    recipes = game.family.cooks.map(cook => cook.recipe())
    without = model_years(game, recipes).sum()
    for (pupil, move) in lessons_on_offer(game) {
      var taught = copy recipes
      teacher = move.teacher() else panic("a lesson has a teacher")
      taught[pupil] = game.family.cooks[pupil].person.hands.reproduce(recipes[teacher])
      expect game.worth(move) == model_years(game, taught).sum() - without - game.price(move)
      refusals.push(game.refusal(move))
    }
  }

  expect refusals.has(none)
  expect refusals.any(it => it is some(:busy(_))) and refusals.any(it => it is some(:too_poor(_)))
}

test "every handover's worth in a random game matches the model, even if it has to wait" {
  set_time_limit(120s)
  var refusals = List<Refusal?>()
  for game in moments_of_random_games() {
    recipes = game.family.cooks.map(cook => cook.recipe())
    for town in Town.all {
      if game.apprentice(town) is none or game.working_cook(town) == grandmother { continue }
      move = Move.hand_over(town)
      gain = model_years(game, recipes, handed_over: town).sum() - model_years(game, recipes).sum()
      expect game.worth(move) == gain - game.price(move)
      refusals.push(game.refusal(move))
    }
  }

  expect refusals.has(none)
  expect refusals.any(it => it is some(:busy(_))) and refusals.any(it => it is some(:too_poor(_)))
}

test "what every hire in a random game brings this year matches the model, even if it has to wait" {
  set_time_limit(120s)
  var refusals = List<Refusal?>()
  for game in moments_of_random_games() {
    for town in Town.all.filter(it => game.working_cook(it) is none) {
      for teacher in game.local_teachers(town) {
        for number, pupil in game.applicants(town) {
          served = pupil.hands.reproduce(game.family.cooks[teacher].recipe())
          line = Takings { year: game.year, town, cook: game.family.cooks.size, served, coins: 0 }
          move = Move.hire(town, number, teacher)
          expect game.brings_this_year(move) == model_takings(game.valley, game.ledger, line)
          refusals.push(game.refusal(move))
        }
      }
    }
  }

  expect refusals.has(none)
  expect refusals.any(it => it is some(:busy(_))) and refusals.any(it => it is some(:too_poor(_)))
}

test "a hire has no worth, and nor has a lesson that waiting wouldn't allow" {
  var game = small_chain()
  expect game.worth(:hire(:reed_mill, 0, grandmother)) is none
  expect game.worth(:retrain(:plum_ford, 2)) is none
  wait_until(edit game, 21)
  expect game.worth(:visit_home(:tea_steps)) is none
}

// The comparisons above would say nothing of staying on if these never came up.
test "the random games have cooks who stay on, with an apprentice waiting and without" {
  set_time_limit(120s)
  var is_awaited = List<Bool>()
  for number in 1..=4 {
    var game = Game(number)
    for move in Player.random_with_stays.play(number).1 {
      if move is :stay_on(town) { is_awaited.push(game.apprentice(town) is not none) }
      game.play(move)
    }
  }

  expect is_awaited.has(true) and is_awaited.has(false)
}

// Who has a stove, and until when: apprentices, handovers and staying on.
import ./family { CookId, grandmother }
import ./forecast { forecast }
import ./game { Game }
import ./moves { Move }
import ./recipe { Recipe }
import ./tasting { earnings }
import ./towns { Town, home }
import ./sample_games { recorded, wait_until }

fn Game.id_of(self, name: Str) -> CookId {
  @family.cooks.find_where(cook => cook.person.name == name) else panic("{name} isn't a cook")
}

fn Game.cook_name(self, town: Town) -> Text? { @working_cook(town).map(id => @family.name(id)) }

fn Game.apprenticeship(self, town: Town, name: Str, teacher: Str) -> Move {
  applicant = @applicants(town).find_where(it => it.name == name) else panic("{name} didn't apply")
  :take_apprentice(town, applicant, @id_of(teacher))
}

// It's year 18, and Shu stays in Heron Port through year 29.
fn with_cai() -> Game {
  var game = recorded(18)
  game.play(game.apprenticeship(:heron_port, "Cai II", "Jie"))
  game
}

test "an apprentice costs the purse and the fortune 100, and is a lesson for both people" {
  (before, game) = (recorded(18), with_cai())
  expect (before.coins, before.fortune(), before.due()) == (3_379, 14_403, 1_794)
  expect (game.coins, game.fortune(), game.due()) == (3_279, 14_303, 1_794)
  cai = game.id_of("Cai II")
  expect game.apprentice(:heron_port) == cai
  expect game.family.cooks[..cai] == before.family.cooks
  expect game.family.cooks[cai].recipe() == Recipe { flour: 101, pork: 100, ginger: 103, chili: 99 }
  expect game.is_busy(cai) and game.is_busy(game.id_of("Jie"))
  expect not game.is_busy(game.id_of("Shu"))
}

test "an apprentice must stay longer than the cook, or to the end" {
  name = each("Dong", "Bao")
  game = recorded(18)
  expect game.refusal(game.apprenticeship(:heron_port, name, "Jie")) == :leaves_too_soon

  // In year 29 everyone stays to the end, even those whose years run out before the cook's do.
  late = recorded(29)
  cook = late.working_cook(:salt_marsh) else panic("it has a cook")
  expect late.applicants(:salt_marsh)
    .any(it => it.last_year <= late.family.cooks[cook].person.last_year)
  expect late.refusal(:take_apprentice(:salt_marsh, each(0, 1, 2), cook)) is none
}

test "each bad apprenticeship is refused for its own reason" {
  (before, game) = (recorded(18), with_cai())
  expect game.refusal(before.apprenticeship(:heron_port, "Cai II", "Gang")) == :has_apprentice
  expect game.refusal(:take_apprentice(:salt_marsh, 0, grandmother)) == :no_cook
  expect before.refusal(before.apprenticeship(:heron_port, "Cai II", "Grandmother"))
    == :out_of_reach
  last = recorded(30)
  expect last.refusal(:take_apprentice(:tea_steps, 0, last.id_of("Qiu"))) == :too_late
}

test "until they have the stove, an apprentice teaches nobody and changes no takings" {
  var game = with_cai(), without = recorded(18)
  (cai, shu) = (game.id_of("Cai II"), game.id_of("Shu"))
  for year in 19..=29 {
    wait_until(edit game, year)
    expect game.latest_cook(:heron_port) == shu and not game.traveling_teachers().has(cai)
    expect Town.all.all(town => not game.local_teachers(town).has(cai))
  }

  wait_until(edit game, 30)
  wait_until(edit without, 30)
  expect game.ledger == without.ledger
}

test "a lesson in a town with an apprentice is the cook's alone" {
  var game = with_cai()
  (cai, shu) = (game.id_of("Cai II"), game.id_of("Shu"))
  before = copy game.family.cooks[cai]
  game.play(:visit_home(:heron_port))
  expect game.family.cooks[shu].teacher == grandmother and game.family.cooks[cai] == before
}

test "an apprentice has the stove the year after the cook's last, free and not busy" {
  var game = recorded(10)
  game.play(game.apprenticeship(home, "Wei", "Grandmother"))
  wait_until(edit game, 20)
  expect game.cook_name(home) == "Grandmother"
  spent = game.spent
  wait_until(edit game, 21)
  expect game.cook_name(home) == "Wei" and game.apprentice(home) is none
  expect game.spent == spent and not game.is_busy(game.id_of("Wei")) and game.due() == 129

  // Wei's sixteen years began in year 10.
  wait_until(edit game, 31)
  expect game.ledger.filter(line => line.cook == game.id_of("Wei")).map(line => line.year)
    == [21, 22, 23, 24, 25]
}

test "an apprentice to a cook who stays to the end never serves" {
  var game = recorded(29)
  game.play(game.apprenticeship(:tea_steps, "Hui II", "Qiu"))
  wait_until(edit game, 31)
  expect (game.fortune(), game.deductions) == (47_682, 1_830)
  expect game.cook_name(:tea_steps) == "Qiu" and earnings(game)[game.id_of("Hui II")] == 0
}

test "a handover takes both people's time, so it waits for the year after the apprentice is taken" {
  var game = with_cai()
  handover = Move.hand_over(:heron_port)
  expect game.refusal(handover) == :busy("Cai II")
  expect (game.price(handover), game.worth(handover)) == (240, some(834))

  game.play(:end_year)
  var traveled = copy game
  traveled.play(:visit_home(:heron_port))
  expect traveled.refusal(handover) == :busy("Shu")

  game.play(handover)
  expect game.is_busy(game.id_of("Shu")) and game.is_busy(game.id_of("Cai II"))
  expect game.refusal(handover) == :no_apprentice
}

test "a handover puts the apprentice at the stove this year, and changes the fortune by its worth" {
  var kept = with_cai()
  kept.play(:end_year)
  handover = Move.hand_over(:heron_port)
  expect (kept.price(handover), kept.worth(handover), kept.due()) == (220, some(759), 1_591)
  expect forecast(kept, handover)?.gain() == 95

  var handed = copy kept
  handed.play(handover)
  expect handed.cook_name(:heron_port) == "Cai II" and handed.due() == 1_678
  expect (handed.coins, handed.fortune()) == (kept.coins - 220, kept.fortune() - 220)

  wait_until(edit handed, 31)
  wait_until(edit kept, 31)
  expect (handed.fortune(), earnings(handed)[handed.id_of("Shu")]) == (28_103, 340)
  expect kept.fortune() == 27_344
  expect kept.ledger.filter(line => line.cook == kept.id_of("Cai II")).map(line => line.year)
    == [30]
}

test "a handover gives the dumpling that the apprentice learned, whatever their teacher makes now" {
  var game = with_cai()
  game.play(:end_year)
  jie = game.id_of("Jie")
  taught = game.family.cooks[jie].recipe()
  game.play(:retrain(:kiln_town, game.id_of("Ting")))
  expect game.family.cooks[jie].recipe() != taught

  learned = Recipe { flour: 101, pork: 100, ginger: 103, chili: 99 }
  offer = forecast(game, :hand_over(:heron_port)) else panic("there's an apprentice")
  expect (offer.shown, offer.recipe) == (taught, learned)
  game.play(:hand_over(:heron_port))
  expect game.menus().get(:heron_port) == learned
}

test "Grandmother never hands over" {
  var game = recorded(10)
  game.play(game.apprenticeship(home, "Wei", "Grandmother"))
  wait_until(edit game, each(10..=20))
  expect game.refusal(:hand_over(home)) == :grandmother_stays
    and game.worth(:hand_over(home)) is none
}

test "a pension counts no year after the thirtieth" {
  var game = recorded(29)
  game.play(game.apprenticeship(:tea_steps, "Hui II", "Qiu"))
  game.play(:end_year)
  expect game.family.cooks[game.id_of("Qiu")].person.last_year > 30
  expect (game.price(:hand_over(:tea_steps)), game.worth(:hand_over(:tea_steps))) == (20, some(45))
  game.play(:hand_over(:tea_steps))
  game.play(:end_year)
  expect (game.fortune(), game.deductions) == (47_727, 1_850)
  expect earnings(game)[game.id_of("Hui II")] == 187
}

test "a worth counts an apprentice who will take over in another town" {
  var game = recorded(24)
  lesson = Move.retrain(:bell_hill, game.id_of("Hong"))
  expect game.worth(lesson) == -361
  game.play(game.apprenticeship(:lantern_city, "Mei", "Ting"))
  expect game.worth(lesson) == -489
}

test "a town's applicants stay the same after a hire, so a namesake can be the apprentice" {
  var game = recorded(25)
  hired = game.applicants(:lantern_city)[0]
  game.play(:hire(:lantern_city, 0, game.id_of("Gang")))
  game.play(:take_apprentice(:lantern_city, 0, game.id_of("Qing")))
  id = game.apprentice(:lantern_city) else panic("one was taken")
  namesake = game.family.cooks[id].person
  expect namesake.hands == hired.hands and namesake.name != hired.name
  expect game.cook_name(:lantern_city) == hired.name
}

const ask_gang = Move.stay_on(:lantern_city)

fn Game.years_served(self, name: Str) -> List<Int> {
  @ledger.filter(line => line.cook == @id_of(name)).map(line => line.year)
}

test "staying on costs the purse and the fortune 90, and changes no recipe, teacher or takings" {
  before = recorded(24)
  var game = copy before
  game.play(ask_gang)
  expect (before.coins, before.fortune(), before.due()) == (14_388, 27_528, 3_209)
  expect (game.coins, game.fortune()) == (14_298, 27_438) and game.takings() == before.takings()
  expect game.family.cooks.map(cook => (cook.recipe(), cook.teacher))
    == before.family.cooks.map(cook => (cook.recipe(), cook.teacher))
}

test "a cook stays three more years, and only once" {
  var game = recorded(24)
  game.play(ask_gang)
  for year in 24..=27 {
    wait_until(edit game, year)
    expect game.cook_name(:lantern_city) == "Gang" and game.refusal(ask_gang) == :has_stayed_on
    expect game.is_about_to_shut(:lantern_city) == (year == 27)
  }

  wait_until(edit game, 28)
  expect game.is_shuttered(:lantern_city)
  wait_until(edit game, 31)
  expect (game.fortune(), game.deductions) == (39_345, 1_820)
  expect earnings(game)[game.id_of("Gang")] == 5_800
}

test "no year after the thirtieth is added or paid for" {
  (year, town, name, price, fortune): (Int, Town, Text, Int, Int) =
    each((28, :pine_fort, "Lei", 60, 47_446), (29, :heron_port, "Shu", 30, 48_113))
  var game = recorded(year)
  expect game.price(:stay_on(town)) == price
  game.play(:stay_on(town))
  expect game.family.cooks[game.id_of(name)].person.last_year == 30
  wait_until(edit game, 31)
  expect game.fortune() == fortune and game.cook_name(town) == name
}

test "a free cook who is asked stays free, and a lesson's worth counts their new years" {
  var game = recorded(24)
  lesson = Move.retrain(:lantern_city, game.id_of("Jie"))
  expect game.worth(lesson) == -187
  game.play(ask_gang)
  expect game.worth(lesson) == -156 and game.refusal(lesson) is none
}

test "a busy cook can be asked, and stays busy" {
  var game = recorded(24)
  game.play(:retrain(:lantern_city, game.id_of("Jie")))
  game.play(ask_gang)
  game.play(:stay_on(:kiln_town))
  expect (game.coins, game.fortune()) == (14_008, 27_148)
  expect game.is_busy(game.id_of("Gang")) and game.is_busy(game.id_of("Jie"))
}

test "each bad request to stay is refused for its own reason" {
  expect recorded(20).refusal(:stay_on(home)) == :grandmother_stays
  expect recorded(23).refusal(ask_gang) == :not_retiring
  expect recorded(25).refusal(ask_gang) == :no_cook
  last = recorded(30)
  expect last.family.cooks[last.id_of("Hong")].person.last_year == 30
  expect last.refusal(:stay_on(:plum_ford)) == :not_retiring
}

// The recorded game with one apprentice, and then only ended years until the cook's last.
fn with_apprentice(year: Int, town: Town, name: Str, cook: Str) -> Game {
  var game = recorded(year)
  game.play(game.apprenticeship(town, name, cook))
  wait_until(edit game, game.family.cooks[game.id_of(cook)].person.last_year)
  game
}

test "an apprentice waits for a cook who stays on, and gets no more years for it" {
  // Gang II's own years end with 28.
  var game = with_apprentice(18, :lantern_city, "Gang II", "Gang")
  game.play(ask_gang)
  wait_until(edit game, 28)
  expect game.cook_name(:lantern_city) == "Gang II" and game.refusal(ask_gang) is none
  wait_until(edit game, 31)
  expect game.years_served("Gang").last() == 27 and game.years_served("Gang II") == [28]
}

test "a cook can't stay on for so long that their apprentice would never have the stove" {
  // These apprentices' years end with 27, 29 and 29, and their cooks' would with 27, 30 and 30.
  (year, town, name, cook): (Int, Town, Text, Text) = each(
    (17, :lantern_city, "Long II", "Gang"),
    (21, :salt_marsh, "Qiu", "Feng"),
    (21, :pine_fort, "Kai", "Lei"),
  )
  expect with_apprentice(year, town, name, cook).refusal(:stay_on(town)) == :outstays_apprentice
}

test "an apprentice who stays to the end can wait to the end, unless the stove is handed over" {
  var game = with_apprentice(22, :salt_marsh, "An", "Feng")
  game.play(:stay_on(:salt_marsh))
  wait_until(edit game, 28)
  expect game.price(:hand_over(:salt_marsh)) == 60
  is_handed_over = each(false, true)
  if is_handed_over { game.play(:hand_over(:salt_marsh)) }
  wait_until(edit game, 31)
  expect game.years_served("An").size == if is_handed_over { 3 } else { 0 }
  expect game.years_served("Feng").last() == if is_handed_over { 27 } else { 30 }
}

test "an apprentice's turn is the same whether they're taken before the cook is asked, or after" {
  var first = recorded(24), second = recorded(24)
  apprenticeship = first.apprenticeship(:lantern_city, "Mei", "Ting")
  for move in [apprenticeship, ask_gang] { first.play(move) }
  for move in [ask_gang, apprenticeship] { second.play(move) }
  expect first == second and first.family.cooks[first.id_of("Mei")].person.first_year == 28
}

import ./diary { Diary }
import ./family { CookId, grandmother }
import ./forecast { forecast }
import ./game { Game }
import ./moves { Move }
import ./recipe { Recipe }
import ./tasting { earnings }
import ./towns { Town, home }
import ../visits { recorded_until }

fn recorded(year: Int) -> Game { Diary { moves: recorded_until(year) }.replay() }

fn Game.id_of(self, name: Str) -> CookId {
  @family.cooks.find_where(cook => cook.person.name == name) else panic("{name} isn't a cook")
}

fn Game.cook_name(self, town: Town) -> Text? { @working_cook(town).map(id => @family.name(id)) }

fn Game.apprenticeship(self, town: Town, name: Str, teacher: Str) -> Move {
  applicant = @applicants(town).find_where(it => it.name == name) else panic("{name} didn't apply")
  :take_apprentice(town, applicant, @id_of(teacher))
}

fn Game.wait_until(edit self, year: Int) {
  while @year < year { @play(:end_year) }
}

// It's year 18, and Shu stays in Heron Port through year 29.
fn with_cai() -> Game {
  var game = recorded(18)
  game.play(game.apprenticeship(:heron_port, "Cai II", "Jie"))
  game
}

test "an apprentice costs the purse and the fortune 100, and is a lesson for both people" {
  (before, game) = (recorded(18), with_cai())
  expect (before.coins, before.fortune(), before.due()) == (3_379, 14_403, 1_794)
  expect (game.coins, game.fortune(), game.due()) == (3_279, 14_303, 1_794)
  cai = game.id_of("Cai II")
  expect game.apprentice(:heron_port) == cai
  expect game.family.cooks[..cai] == before.family.cooks
  expect game.family.cooks[cai].recipe() == Recipe { flour: 101, pork: 100, ginger: 103, chili: 99 }
  expect game.is_busy(cai) and game.is_busy(game.id_of("Jie"))
  expect not game.is_busy(game.id_of("Shu"))
}

test "an apprentice must stay longer than the cook, or to the end" {
  name = each("Dong", "Bao")
  game = recorded(18)
  expect game.refusal(game.apprenticeship(:heron_port, name, "Jie")) == :leaves_too_soon

  // In year 29 everyone stays to the end, even those whose years run out before the cook's do.
  late = recorded(29)
  cook = late.working_cook(:salt_marsh) else panic("it has a cook")
  expect late.applicants(:salt_marsh)
    .any(it => it.last_year <= late.family.cooks[cook].person.last_year)
  expect late.refusal(:take_apprentice(:salt_marsh, each(0, 1, 2), cook)) is none
}

test "each bad apprenticeship is refused for its own reason" {
  (before, game) = (recorded(18), with_cai())
  expect game.refusal(before.apprenticeship(:heron_port, "Cai II", "Gang")) == :has_apprentice
  expect game.refusal(:take_apprentice(:salt_marsh, 0, grandmother)) == :no_cook
  expect before.refusal(before.apprenticeship(:heron_port, "Cai II", "Grandmother"))
    == :out_of_reach
  last = recorded(30)
  expect last.refusal(:take_apprentice(:tea_steps, 0, last.id_of("Qiu"))) == :too_late
}

test "until they have the stove, an apprentice teaches nobody and changes no takings" {
  var game = with_cai(), without = recorded(18)
  (cai, shu) = (game.id_of("Cai II"), game.id_of("Shu"))
  for year in 19..=29 {
    game.wait_until(year)
    expect game.latest_cook(:heron_port) == shu and not game.traveling_teachers().has(cai)
    expect Town.all.all(town => not game.local_teachers(town).has(cai))
  }

  game.wait_until(30)
  without.wait_until(30)
  expect game.ledger == without.ledger
}

test "a lesson in a town with an apprentice is the cook's alone" {
  var game = with_cai()
  (cai, shu) = (game.id_of("Cai II"), game.id_of("Shu"))
  before = copy game.family.cooks[cai]
  game.play(:visit_home(:heron_port))
  expect game.family.cooks[shu].teacher == grandmother and game.family.cooks[cai] == before
}

test "an apprentice has the stove the year after the cook's last, free and not busy" {
  var game = recorded(10)
  game.play(game.apprenticeship(home, "Wei", "Grandmother"))
  game.wait_until(20)
  expect game.cook_name(home) == "Grandmother"
  spent = game.spent
  game.wait_until(21)
  expect game.cook_name(home) == "Wei" and game.apprentice(home) is none
  expect game.spent == spent and not game.is_busy(game.id_of("Wei")) and game.due() == 129

  // Wei's sixteen years began in year 10.
  game.wait_until(31)
  expect game.ledger.filter(line => line.cook == game.id_of("Wei")).map(line => line.year)
    == [21, 22, 23, 24, 25]
}

test "an apprentice to a cook who stays to the end never serves" {
  var game = recorded(29)
  game.play(game.apprenticeship(:tea_steps, "Hui II", "Qiu"))
  game.wait_until(31)
  expect (game.fortune(), game.deductions) == (47_682, 1_830)
  expect game.cook_name(:tea_steps) == "Qiu" and earnings(game)[game.id_of("Hui II")] == 0
}

test "a handover takes both people's time, so it waits for the year after the apprentice is taken" {
  var game = with_cai()
  handover = Move.hand_over(:heron_port)
  expect game.refusal(handover) == :busy("Cai II")
  expect (game.price(handover), game.worth(handover)) == (240, some(834))

  game.play(:end_year)
  var traveled = copy game
  traveled.play(:visit_home(:heron_port))
  expect traveled.refusal(handover) == :busy("Shu")

  game.play(handover)
  expect game.is_busy(game.id_of("Shu")) and game.is_busy(game.id_of("Cai II"))
  expect game.refusal(handover) == :no_apprentice
}

test "a handover puts the apprentice at the stove this year, and changes the fortune by its worth" {
  var kept = with_cai()
  kept.play(:end_year)
  handover = Move.hand_over(:heron_port)
  expect (kept.price(handover), kept.worth(handover), kept.due()) == (220, some(759), 1_591)
  expect forecast(kept, handover)?.gain() == 95

  var handed = copy kept
  handed.play(handover)
  expect handed.cook_name(:heron_port) == "Cai II" and handed.due() == 1_678
  expect (handed.coins, handed.fortune()) == (kept.coins - 220, kept.fortune() - 220)

  handed.wait_until(31)
  kept.wait_until(31)
  expect (handed.fortune(), earnings(handed)[handed.id_of("Shu")]) == (28_103, 340)
  expect kept.fortune() == 27_344
  expect kept.ledger.filter(line => line.cook == kept.id_of("Cai II")).map(line => line.year)
    == [30]
}

test "a handover gives the dumpling that the apprentice learned, whatever their teacher makes now" {
  var game = with_cai()
  game.play(:end_year)
  jie = game.id_of("Jie")
  taught = game.family.cooks[jie].recipe()
  game.play(:retrain(:kiln_town, game.id_of("Ting")))
  expect game.family.cooks[jie].recipe() != taught

  learned = Recipe { flour: 101, pork: 100, ginger: 103, chili: 99 }
  offer = forecast(game, :hand_over(:heron_port)) else panic("there's an apprentice")
  expect (offer.shown, offer.recipe) == (taught, learned)
  game.play(:hand_over(:heron_port))
  expect game.menus().get(:heron_port) == learned
}

test "Grandmother never hands over" {
  var game = recorded(10)
  game.play(game.apprenticeship(home, "Wei", "Grandmother"))
  game.wait_until(each(10..=20))
  expect game.refusal(:hand_over(home)) == :grandmother_stays
    and game.worth(:hand_over(home)) is none
}

test "a pension counts no year after the thirtieth" {
  var game = recorded(29)
  game.play(game.apprenticeship(:tea_steps, "Hui II", "Qiu"))
  game.play(:end_year)
  expect game.family.cooks[game.id_of("Qiu")].person.last_year > 30
  expect (game.price(:hand_over(:tea_steps)), game.worth(:hand_over(:tea_steps))) == (20, some(45))
  game.play(:hand_over(:tea_steps))
  game.play(:end_year)
  expect (game.fortune(), game.deductions) == (47_727, 1_850)
  expect earnings(game)[game.id_of("Hui II")] == 187
}

test "a worth counts an apprentice who will take over in another town" {
  var game = recorded(24)
  lesson = Move.retrain(:bell_hill, game.id_of("Hong"))
  expect game.worth(lesson) == -361
  game.play(game.apprenticeship(:lantern_city, "Mei", "Ting"))
  expect game.worth(lesson) == -489
}

test "a town's applicants stay the same after a hire, so a namesake can be the apprentice" {
  var game = recorded(25)
  hired = game.applicants(:lantern_city)[0]
  game.play(:hire(:lantern_city, 0, game.id_of("Gang")))
  game.play(:take_apprentice(:lantern_city, 0, game.id_of("Qing")))
  id = game.apprentice(:lantern_city) else panic("one was taken")
  namesake = game.family.cooks[id].person
  expect namesake.hands == hired.hands and namesake.name != hired.name
  expect game.cook_name(:lantern_city) == hired.name
}

import ./diary { Diary }
import ./family { CookId, grandmother }
import ./game { Game }
import ./moves { Move }
import ./recipe { Recipe }
import ./tasting { earnings }
import ./towns { Town, home }
import ../visits { recorded_until }

fn recorded(year: Int) -> Game { Diary { moves: recorded_until(year) }.replay() }

fn Game.id_of(self, name: Str) -> CookId {
  @family.cooks.find_where(cook => cook.person.name == name) else panic("{name} isn't a cook")
}

fn Game.cook_name(self, town: Town) -> Text? { @working_cook(town).map(id => @family.name(id)) }

fn Game.apprenticeship(self, town: Town, name: Str, teacher: Str) -> Move {
  applicant = @applicants(town).find_where(it => it.name == name) else panic("{name} didn't apply")
  :take_apprentice(town, applicant, @id_of(teacher))
}

fn Game.wait_until(edit self, year: Int) {
  while @year < year { @play(:end_year) }
}

// It's year 18, and Shu stays in Heron Port through year 29.
fn with_cai() -> Game {
  var game = recorded(18)
  game.play(game.apprenticeship(:heron_port, "Cai II", "Jie"))
  game
}

test "an apprentice costs the purse and the fortune 100, and is a lesson for both people" {
  (before, game) = (recorded(18), with_cai())
  expect (before.coins, before.fortune(), before.due()) == (3_379, 14_403, 1_794)
  expect (game.coins, game.fortune(), game.due()) == (3_279, 14_303, 1_794)
  cai = game.id_of("Cai II")
  expect game.apprentice(:heron_port) == cai
  expect game.family.cooks[..cai] == before.family.cooks
  expect game.family.cooks[cai].recipe() == Recipe { flour: 101, pork: 100, ginger: 103, chili: 99 }
  expect game.is_busy(cai) and game.is_busy(game.id_of("Jie"))
  expect not game.is_busy(game.id_of("Shu"))
}

test "an apprentice must stay longer than the cook, or to the end" {
  name = each("Dong", "Bao")
  game = recorded(18)
  expect game.refusal(game.apprenticeship(:heron_port, name, "Jie")) == :leaves_too_soon

  // In year 29 everyone stays to the end, even those whose years run out before the cook's do.
  late = recorded(29)
  cook = late.working_cook(:salt_marsh) else panic("it has a cook")
  expect late.applicants(:salt_marsh)
    .any(it => it.last_year <= late.family.cooks[cook].person.last_year)
  expect late.refusal(:take_apprentice(:salt_marsh, each(0, 1, 2), cook)) is none
}

test "each bad apprenticeship is refused for its own reason" {
  (before, game) = (recorded(18), with_cai())
  expect game.refusal(before.apprenticeship(:heron_port, "Cai II", "Gang")) == :has_apprentice
  expect game.refusal(:take_apprentice(:salt_marsh, 0, grandmother)) == :no_cook
  expect before.refusal(before.apprenticeship(:heron_port, "Cai II", "Grandmother"))
    == :out_of_reach
  last = recorded(30)
  expect last.refusal(:take_apprentice(:tea_steps, 0, last.id_of("Qiu"))) == :too_late
}

test "until they have the stove, an apprentice teaches nobody and changes no takings" {
  var game = with_cai(), without = recorded(18)
  (cai, shu) = (game.id_of("Cai II"), game.id_of("Shu"))
  for year in 19..=29 {
    game.wait_until(year)
    expect game.latest_cook(:heron_port) == shu and not game.traveling_teachers().has(cai)
    expect Town.all.all(town => not game.local_teachers(town).has(cai))
  }

  game.wait_until(30)
  without.wait_until(30)
  expect game.ledger == without.ledger
}

test "a lesson in a town with an apprentice is the cook's alone" {
  var game = with_cai()
  (cai, shu) = (game.id_of("Cai II"), game.id_of("Shu"))
  before = copy game.family.cooks[cai]
  game.play(:visit_home(:heron_port))
  expect game.family.cooks[shu].teacher == grandmother and game.family.cooks[cai] == before
}

test "an apprentice has the stove the year after the cook's last, free and not busy" {
  var game = recorded(10)
  game.play(game.apprenticeship(home, "Wei", "Grandmother"))
  game.wait_until(20)
  expect game.cook_name(home) == "Grandmother"
  spent = game.spent
  game.wait_until(21)
  expect game.cook_name(home) == "Wei" and game.apprentice(home) is none
  expect game.spent == spent and not game.is_busy(game.id_of("Wei")) and game.due() == 129

  // Wei's sixteen years began in year 10.
  game.wait_until(31)
  expect game.ledger.filter(line => line.cook == game.id_of("Wei")).map(line => line.year)
    == [21, 22, 23, 24, 25]
}

test "an apprentice to a cook who stays to the end never serves" {
  var game = recorded(29)
  game.play(game.apprenticeship(:tea_steps, "Hui II", "Qiu"))
  game.wait_until(31)
  expect (game.fortune(), game.deductions) == (47_682, 1_830)
  expect game.cook_name(:tea_steps) == "Qiu" and earnings(game)[game.id_of("Hui II")] == 0
}

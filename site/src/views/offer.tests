import random
import test_tabs { BrowserTab, css }
import ../rules/diary { Diary }
import ../rules/players { Player, allowed_hires_and_lessons }
import ../page_steps { open_after, open_offers }
import ../rules/sample_games { recorded_until, three_branches, wait_until, years }

with test_tabs

// The first word of each card's heading.
fn names(tab: BrowserTab) -> List<Text> { tab.texts(css(".offer h3")).map(it => it.cut(' ').0) }

test "a lesson that earns more each year is only green if it repays its price" {
  tab = open_after(recorded_until(14))
  (town, color, worth, yearly) = each(
    (Town.tea_steps, "loss", "Worth −187", "+13 a year"),
    (Town.pine_fort, "gain", "Worth +190", "+26 a year"),
  )
  open_offers(tab, town, "Retrain")
  card = ".offer:nth-child({(names(tab).find("Fei") else panic("Fei should offer")) + 1})"
  expect tab.texts(css("{card} .forecast > *"))[..2] == [worth, yearly]
  expect tab.texts(css("{card} .{color}")) == [worth]
  expect tab.count(css("{card} :is(.gain, .loss)")) == 1
  expect tab.has_text(css("dialog"), "It assumes that you make no later moves.")
}

test "a visit home that has to wait shows its worth as if it were allowed" {
  tab = open_after(three_branches[..4])
  open_offers(tab, :bell_hill, "Visit home")
  expect tab.texts(css(".forecast strong, .refusal"))
    == ["Worth +100", "Min is busy until next year."]
}

test "a visit home changes the final fortune by its worth" {
  expect open_after(three_branches + years(27)).texts(css(".total dd")) == ["5,784"]
  (town, worth, fortune) =
    each((Town.bell_hill, "Worth +83", "5,867"), (Town.plum_ford, "Worth −30", "5,754"))
  tab = open_after(three_branches)
  open_offers(tab, town, "Visit home")
  expect tab.texts(css(".forecast strong")) == [worth]
  tab.close()

  ended = open_after(three_branches + [:visit_home(town)] + years(27))
  expect ended.texts(css(".total dd")) == [fortune]
}

test "a lesson that just repays its price is neither green nor red" {
  tab = open_after([:hire(:plum_ford, 1, 0)] + years(5) + [:hire(:bell_hill, 0, 1)] + years(3))
  open_offers(tab, :bell_hill, "Visit home")
  expect tab.texts(css(".forecast strong")) == ["Worth 0"]
  expect tab.count(css(".offer :is(.gain, .loss)")) == 0
}

test "retrainings go by worth, and not by their yearly figures" {
  tab = open_after(recorded_until(20))
  open_offers(tab, :tea_steps, "Retrain")
  expect names(tab) == ["Lei", "Gang", "Ting", "Cai", "Hong", "Ling", "Jie"]
  expect tab.texts(css(".forecast strong"))
    == [157, 219, 305, 317, 322, 332, 386].map(loss => "Worth −{loss}")
}

test "a hire shows what it brings this year, beside its yearly figure" {
  tab = open_after([])
  open_offers(tab, :plum_ford, "Open a branch")
  expect names(tab) == ["Ming", "Dai", "Kai"]
  expect tab.texts(css(".forecast > :not(.note)")) == [
    "+74 a year", "+43 this year", "+129 a year", "+91 this year", "+54 a year", "+28 this year",
  ]
  expect tab.texts(css(".offer:first-child .forecast > *"))
    == ["+74 a year", "+43 from locals, +31 from travelers", "+43 this year"]
  expect tab.texts(css(".due")) == ["+100"]
  tab.click("Hire Dai for 132")
  expect tab.texts(css(".due")) == ["+191"]
}

test "a hire that has to wait shows its figures as if it were allowed" {
  (played, refusal) = each((1, "Dai is busy until next year."), (2, "You need 49 more coins."))
  tab = open_after(three_branches[..played])
  open_offers(tab, :bell_hill, "Open a branch")
  expect tab.texts(css(".refusal"))[0] == refusal
  game = Diary { moves: three_branches[..played] }.replay()
  brought =
    [0, 1, 2].filter_map(applicant => game.brings_this_year(:hire(:bell_hill, applicant, 1)))
  expect brought.size == 3 and this_years(tab) == brought.map(coins => "{signed(coins)} this year")
  expect not tab.has_text(css("dialog"), "Worth")
}

test "a hire in the last year shows what it really brings" {
  tab = open_after(recorded_until(30))
  open_offers(tab, :heron_port, "Hire a successor")
  tab.click("Taught by Kai")
  expect tab.texts(css(".offer button"))
    == ["Long II", "Song II", "Bo"].map(it => "Hire {it} for 60")
  expect this_years(tab) == ["+221 this year", "+189 this year", "+215 this year"]
  expect tab.texts(css(".due")) == ["+2,578"]
  tab.click("Hire Long II for 60")
  expect tab.texts(css(".due")) == ["+2,799"]
}

test "the last year's hire and refusal don't speak of a next one" {
  tab = open_after(recorded_until(30))
  open_offers(tab, :heron_port, "Hire a successor")
  tab.click("Taught by Kai")
  expect not tab.has_text(css("dialog"), "next year")
  expect tab.texts(css(".forecast > *")) == ["+221 this year", "+189 this year", "+215 this year"]
  tab.click("Hire Long II for 60")

  open_offers(tab, :lantern_city, "Retrain")
  expect tab.has_text(css(".terms"), "Kai stays to the end.")
  expect tab.texts(css(".refusal")).all(reason => reason == "Kai is busy for the rest of the year.")
  expect tab.count(css(".refusal")) == tab.count(css(".offer")) and tab.count(css(".offer")) > 0
}

fn this_years(tab: BrowserTab) -> List<Text> {
  tab.texts(css(".forecast > *")).filter(figure => figure.ends_with(" this year"))
}

fn fortune_after(take game: Game, moves: [Move]) -> Int {
  for move in moves { game.play(move) }
  wait_until(edit game, 31)
  game.fortune()
}

// These years lead up to each new era, to Grandmother's retirement and to the end.
test "every lesson's card leads with what it does to the final fortune, and the best comes first" {
  set_time_limit(120s)
  (valley, year) = each((45, 8), (7, 20), (300, 22), (9999, 30))
  (game, made) = Player.hasty.play(valley, year: year)
  without = fortune_after(game, [])
  tab = open_after(made, valley: valley)
  var cards = 0
  for town in [Town.plum_ford, :reed_mill, :lantern_city] {
    for (errand, lessons) in [
      ("Visit home", [Move.visit_home(town)].filter(move => game.refusal(move) is none)),
      ("Retrain", game.retrainings(town)),
    ] {
      if lessons.is_empty() { continue }
      open_offers(tab, town, errand)
      worths = tab.texts(css(".offer button"))
        .map(label => fortune_after(game, [lesson_for(game, lessons, label)]) - without)
      expect tab.texts(css(".forecast > :first-child")) == in_words(worths)
      expect tab.texts(css(".offer .gain")) == in_words(worths.filter(worth => worth > 0))
      expect tab.texts(css(".offer .loss")) == in_words(worths.filter(worth => worth < 0))
      expect worths.size == lessons.size and worths == worths.sorted().reversed()
      cards += lessons.size
      tab.press("escape")
    }
  }

  expect cards >= 3
}

fn in_words(worths: [Int]) -> List<Text> { worths.map(worth => "Worth {signed(worth)}") }

fn lesson_for(game: Game, lessons: [Move], label: Str) -> Move {
  for move in lessons {
    if move.teacher() is some(id) and label.starts_with("Learn from {game.family.name(id)} for") {
      return move
    }
  }

  panic("{label} isn't on offer")
}

fn due(tab: BrowserTab) -> Int {
  tab.texts(css(".due"))[0].replace(",", "").to_int() else panic("End the year shows a number")
}

// These have new branches and successors, in each era, and hires that follow another in their year.
test "whoever is hired, End the year changes by what their card showed" {
  set_time_limit(120s)
  (valley, year) = each((45, 1), (7, 9), (300, 23), (9999, 30))

  // Some idle years fill the purse, and leave stoves empty.
  idle = min(3, year - 1)
  made = Player.hasty.play(valley, year: year - idle).1 + years(idle)
  var game = Diary { valley, moves: made }.replay(), rng = random.new(valley), hired = 0
  tab = open_after(made, valley: valley)
  while hired < 3 {
    hires = allowed_hires_and_lessons(game).filter(move => move is :hire(_, _, _))
    some(:hire(town, applicant, teacher)) = rng.choice(hires) else break
    open_offers(
      tab,
      town,
      if game.is_shuttered(town) { "Hire a successor" } else { "Open a branch" },
    )
    tab.click("Taught by {game.family.name(teacher)}")
    (shown, before) = (this_years(tab).get(applicant), due(tab))
    tab.click(css(".offer:nth-child({applicant + 1}) button"))
    expect shown == "{signed(due(tab) - before)} this year"
    game.play(:hire(town, applicant, teacher))
    hired += 1
  }

  expect hired > 0
}

// Whether the page speaks of next year, and whether its offers have yearly figures and splits.
fn looks_ahead(tab: BrowserTab) -> (Bool, Bool, Bool) {
  dialog = tab.texts(css("dialog")).join(" ").lower_ascii()
  (
    tab.screen().lower_ascii().contains("next year"),
    dialog.contains(" a year") or dialog.contains("yearly"),
    dialog.contains("from locals") or dialog.contains("from travelers"),
  )
}

test "every offer but staying on looks ahead in year 29, and none does in year 30" {
  set_time_limit(120s)
  year = each(29, 30)

  // This leaves towns to open, stoves to fill and cooks to retrain, and the lesson keeps two busy.
  made = Player.hasty.play(3, year: 24).1 + years(year - 24)
  game = Diary { valley: 3, moves: made }.replay()
  lesson = allowed_hires_and_lessons(game).first_where(move => move is :retrain(_, _))
    else panic("two cooks should be left")
  tab = open_after(made + [lesson], valley: 3)
  var errands = Set<Text>(), seen = Set<(Bool, Bool, Bool)>(), refusals = 0
  for town in Town.all {
    tab.press_in(css("#town-{town.name}"), "enter")
    expect looks_ahead(tab) == (false, false, false)
    for label in tab.texts(css(".errands button")) {
      tab.click(label)
      errands.add(label.cut(' ').0)
      if label.starts_with("Ask to stay") {
        expect year == 29 and looks_ahead(tab) == (false, false, false)
      } else {
        seen.add(looks_ahead(tab))
      }

      refusals += tab.count(css(".refusal"))
      tab.press("escape")
    }
  }

  expect errands.has("Open") and errands.has("Hire") and errands.has("Retrain") and refusals > 0
  if year == 29 {
    expect seen.has((true, true, true)) and seen.all(it => it.1 and it.2)
  } else {
    expect seen == Set.of([(false, false, false)])
  }
}

// A save is only a valley's number and some moves, so it comes back as it was only while dealing,
// prices, roads and trade stay as they are. These figures were recorded from the version that
// people have saved with. If one changes, so do their games: undo the change, and keep the figure.
import json
import ./diary { Diary }
import ./game { Game }
import ./moves
import ./players { Player }
import ./recipe { Hands, Recipe }
import ./towns { Town }
import ./valley { Valley }

// FNV-1a, taken a number at a time. A change to any one of the numbers changes it.
type Fingerprint { value: u64 = 0xcbf2_9ce4_8422_2325 }

fn Fingerprint.add(edit self, numbers: [Int]) {
  for number in numbers { @value = (@value ^ u64.wrap(number)) *% 0x100_0000_01b3 }
}

fn Fingerprint.add_name(edit self, name: Str) {
  for letter in name.bytes { @add([letter]) }
}

fn Fingerprint.add_recipe(edit self, of: Recipe) { @add([of.flour, of.pork, of.ginger, of.chili]) }
fn Fingerprint.add_hands(edit self, of: Hands) { @add([of.flour, of.pork, of.ginger, of.chili]) }

fn Fingerprint.add_game(edit self, game: Game) {
  for cook in game.family.cooks {
    @add_name(cook.person.name)
    @add_hands(cook.person.hands)
    @add_recipe(cook.recipe())
    @add([Int(cook.person.town), cook.person.last_year, cook.teacher else -1])
  }

  for line in game.ledger {
    @add_recipe(line.served)
    @add([line.year, Int(line.town), line.cook, line.coins])
  }

  @add([game.coins, game.fortune()])
}

test "every valley's towns and households keep their tastes" {
  set_time_limit(120s)
  var print = Fingerprint {}
  for number in 1..=9999 {
    land = Valley(number)
    for town in Town.all {
      print.add_recipe(land.taste(town))
      for taste in land.households(town) { print.add_recipe(taste) }
    }
  }

  expect print.value == 6_295_880_975_782_834_433
}

test "every valley keeps its applicants, for every year and town" {
  set_time_limit(120s)
  var print = Fingerprint {}
  for number in 1..=9999 {
    land = Valley(number)
    for year in 1..=30 {
      for town in Town.all {
        for applicant in land.applicants(year, town) {
          print.add_name(applicant.name)
          print.add_hands(applicant.hands)
          print.add([applicant.years])
        }
      }
    }
  }

  expect print.value == 316_956_137_335_607_024
}

test "saved games come back with the same cooks, ledger, purse and fortune" {
  set_time_limit(120s)
  (group, expected): (List<Player>, u64) = each(
    ([:random, :hasty], 10_949_492_743_762_751_401),
    ([:random_with_apprentices], 5_481_334_537_937_946_901),
    ([:random_with_stays], 12_399_823_527_093_785_771),
  )
  var print = Fingerprint {}
  for valley in 1..=9999 by 400 {
    for player in group {
      (game, made) = player.play(valley)
      loaded =
        diary.read(json.encode(Diary { valley, moves: made })) else panic("it should be readable")
      expect loaded.replay() == game
      print.add_game(game)
    }
  }

  expect print.value == expected
}

test "in those games, some apprentices were handed the stove, and some waited for it" {
  set_time_limit(120s)
  var handovers = 0, promotions = 0
  for valley in 1..=9999 by 400 {
    (game, made) = Player.random_with_apprentices.play(valley)
    handovers += made.count(move => move is :hand_over(_))
    promotions += made.count(move => move is :take_apprentice(_, _, _))
      - Town.all.count(town => game.apprentice(town) is not none)
  }

  expect 0 < handovers < promotions
}

test "each town keeps its prices and its roads" {
  (town, opening, visit, neighbors): (Town, Int, Int, List<Town>) = each(
    (:old_well, 132, 0, [:plum_ford, :tea_steps, :reed_mill]),
    (:plum_ford, 132, 30, [:old_well, :bell_hill, :three_bridges]),
    (:tea_steps, 110, 30, [:old_well, :reed_mill]),
    (:reed_mill, 132, 30, [:old_well, :tea_steps, :three_bridges, :lotus_lake]),
    (:bell_hill, 154, 60, [:plum_ford, :lantern_city]),
    (:three_bridges, 176, 60, [:plum_ford, :reed_mill, :lantern_city, :kiln_town]),
    (:lotus_lake, 154, 60, [:reed_mill, :kiln_town, :salt_marsh]),
    (:lantern_city, 264, 90, [:bell_hill, :three_bridges, :pine_fort, :heron_port]),
    (:kiln_town, 198, 90, [:three_bridges, :lotus_lake, :heron_port]),
    (:salt_marsh, 176, 90, [:lotus_lake, :heron_port]),
    (:pine_fort, 198, 120, [:lantern_city]),
    (:heron_port, 264, 120, [:lantern_city, :kiln_town, :salt_marsh]),
  )
  for branches in 1..=11 {
    expect moves.opening_price(town, branches) == opening * branches
  }

  expect (moves.visit_price(town), town.neighbors()) == (visit, neighbors)
}

test "a save that names no valley stays in valley 45" {
  expect diary.read(`{"moves": ["end_year"]}`)?.valley == 45
}

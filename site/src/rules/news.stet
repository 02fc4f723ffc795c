// What's worth telling the player at the start of a year.
import ./family { grandmothers_last_year }
import ./flavor { Flavor, flavor_of }
import ./game { Game, last_year }
import ./market { Era }
import ./towns { Town, home }

pub fn news(game: Game) -> Text {
  if game.is_over() {
    return "Thirty years have passed, and every cook has come home for a tasting."
  }

  if game.year == 1 { return welcome(game) }
  items = [milestone(game.year), shutters(game), retirements(game)].filter_map(item => item)
  if items.is_empty() { gossip(game) } else { items.join(" ") }
}

fn welcome(game: Game) -> Text {
  if game.branch_count() > 1 {
    return "One lesson a year is all that anyone has time for. End the year to collect the takings."
  }

  "Grandmother never wrote anything down. Pick a town next to Old Well, "
    + "and she'll show a new cook how it's done, by the handful."
}

fn milestone(year: Int) -> Text? {
  if year == Era.coaches.first_year {
    "Coaches now run, so there are twice as many travelers."
  } else if year == grandmothers_last_year {
    "It's Grandmother's last year at the stove, and the last for a visit home."
  } else if year == grandmothers_last_year + 1 {
    "Grandmother has hung up her apron."
  } else if year == Era.railway.first_year {
    "The railway has opened, and travelers have doubled again."
  } else if year == last_year {
    "This is the last year before the tasting."
  } else {
    none
  }
}

fn shutters(game: Game) -> Text? {
  towns = Town.all.filter(town => game.is_shuttered(town))
  if towns.is_empty() { return none }
  "Nobody is cooking in {towns.map(town => town.label).join(" or ")}."
}

fn retirements(game: Game) -> Text? {
  var towns = Town.all.filter(town => game.is_about_to_shut(town)).map(town => town.label)
  last = try towns.pop()
  if towns.is_empty() {
    return "The cook in {last} retires after this year, with no apprentice."
  }

  "The cooks in {towns.join(", ")} and {last} retire after this year, with no apprentices."
}

// Grandmother tries each of last year's branches in turn.
fn gossip(game: Game) -> Text {
  branches = game.ledger.filter(line => line.year == game.year - 1 and line.town != home)
  if branches.is_empty() {
    return "“One shop was enough for me,” says Grandmother, “but you had such plans.”"
  }

  line = branches[game.year % branches.size]
  "Grandmother tried {game.family.name(line.cook)}'s dumplings last year. “{opinion(flavor_of(line.served))}”"
}

table opinion(flavor: Flavor) -> Str {
  :faithful => "Hm. Nearly."
  :doughy   => "Is this supper, or a pillow?"
  :delicate => "I could read the almanac through it."
  :meaty    => "Who is paying for all that pork?"
  :lean     => "Did the pig only walk past?"
  :gingery  => "Well, that's cured my cold."
  :mellow   => "Has somebody put a tax on ginger?"
  :fiery    => "Water. No, the bucket."
  :mild     => "Very nice, for a baby."
}

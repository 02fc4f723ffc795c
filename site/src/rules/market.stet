// A year's trade at one branch, which is what its diners order. A plate earns one coin.
import ./diner { Diner }
import ./recipe { Ingredient, Recipe, mix }
import ./towns { Town }
import ./valley { Valley }

// What each open branch serves.
pub type Menus = Map<Town, Recipe>

// `travelers` is how many go each way along each road in a year.
pub table Era | first_year: Int | travelers: Int {
  footpaths   | 1               | 1
  coaches     | 9               | 2
  railway     | 23              | 4
}

pub fn era_of(year: Int) -> Era {
  claim result.travelers == if year >= 23 { 4 } else if year >= 9 { 2 } else { 1 }

  Era.all.last_where(era => era.first_year <= year) else :footpaths
}

// No branch can take this much in a year. It isn't a rule, and only shows that sums can't overflow.
pub const takings_ceiling = 2_000

// The travelers who come by one road, and remember the branch at its other end.
pub data Party { from: Town, memory: Recipe, plates: Int }

pub type Trade { pub readonly households: List<Int>, pub readonly parties: List<Party> }
  // No order is negative, or large enough to overflow a sum.
  claim @households.size <= 12 and every plates in @households { 0 <= plates <= 20 }
  claim @parties.size <= 12 and every party in @parties { 0 <= party.plates <= 4 * 23 }

pub fn Trade.from_locals(self) -> Int { @households.sum() }
pub fn Trade.from_travelers(self) -> Int { @parties.sum(party => party.plates) }

pub fn Trade.coins(self) -> Int {
  claim never panics
  claim 0 <= result <= takings_ceiling

  prove 0 <= @households.sum() <= 20 * @households.size
  proof sum_bounds(@parties, party => party.plates, 0, 4 * 23)
  @from_locals() + @from_travelers()
}

// `remembered` is what the branches served the year before.
pub fn trade(valley: Valley, year: Int, town: Town, served: Recipe, remembered: Menus) -> Trade {
  claim result.households == valley.households(town).map(taste => Diner { taste }.plates(served))

  // Nobody remembers this branch in place of another, or a dumpling that wasn't served.
  claim every party in result.parties {
    party.from != town and remembered.get(party.from) == party.memory
  }

  // One party comes from each neighbor that served something, and none from anywhere else.
  claim result.parties.map(party => party.from)
    == town.neighbors().filter(from => remembered.has(from))
  claim every party in result.parties {
    party.plates == road_order(valley, year, party.from, party.memory, town, served)
  }

  // Every plate earns a coin, and nothing else does.
  spec locals = households_order(valley, town, served)
  spec travelers =
    town.neighbors().sum(from => road_order(valley, year, from, remembered.get(from), town, served))
  claim result.from_locals() == locals and result.from_travelers() == travelers
  claim result.coins() == locals + travelers

  var parties = List<Party>()
  for at, from in town.neighbors() {
    invariant parties.sum(party => party.plates) == town.neighbors()[..at]
      .sum(near => road_order(valley, year, near, remembered.get(near), town, served))
    invariant every party in parties {
      party.from != town
        and remembered.get(party.from) == party.memory
        and 0 <= party.plates <= 4 * 23
    }

    memory = remembered.get(from) else continue
    traveler = Diner { taste: halfway(valley.taste(from), valley.taste(town)), memory }
    parties.push(Party { from, memory, plates: era_of(year).travelers * traveler.plates(served) })
  }

  Trade {
    households: valley.households(town).map(taste => Diner { taste }.plates(served)),
    parties,
  }
}

pub spec fn households_order(valley: Valley, town: Town, served: Recipe) -> Int {
  valley.households(town).sum(taste => Diner { taste }.plates(served))
}

// What one road's travelers order of `served` in `town`, having eaten `memory` in `from`. If there
// was nothing to eat there, nobody comes.
pub spec fn road_order(
  valley: Valley,
  year: Int,
  from: Town,
  memory: Recipe?,
  town: Town,
  served: Recipe,
) -> Int {
  if memory is none { return 0 }
  taste = halfway(valley.taste(from), valley.taste(town))
  era_of(year).travelers * Diner { taste, memory }.plates(served)
}

// Those who live on a road have picked up the tastes of both its ends.
fn halfway(a: Recipe, b: Recipe) -> Recipe {
  claim every it: Ingredient {
    0 <= a.amount(it) + b.amount(it) - 2 * result.amount(it) <= 1
  }

  mix(it => (a.amount(it) + b.amount(it)) / 2)
}

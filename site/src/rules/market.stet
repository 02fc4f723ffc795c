// A year's trade at one branch, which is what its diners order. A plate earns one coin.
import ./diner { Diner }
import ./recipe { Recipe, mix }
import ./towns { Town }
import ./valley { Valley }

// What each open branch serves.
pub type Menus = Map<Town, Recipe>

// `travelers` is how many go each way along each road in a year.
pub table Era | first_year: Int | travelers: Int {
  footpaths   | 1               | 1
  coaches     | 9               | 2
  railway     | 23              | 4
}

pub fn era_of(year: Int) -> Era {
  Era.all.last_where(era => era.first_year <= year) else :footpaths
}

// The travelers who come by one road, and remember the branch at its other end.
pub data Party { from: Town, memory: Recipe, plates: Int }

pub data Trade { households: List<Int>, parties: List<Party> }

pub fn Trade.from_locals(self) -> Int { @households.sum() }
pub fn Trade.from_travelers(self) -> Int { @parties.sum(party => party.plates) }
pub fn Trade.coins(self) -> Int { @from_locals() + @from_travelers() }

// `remembered` is what the branches served the year before.
pub fn trade(valley: Valley, year: Int, town: Town, served: Recipe, remembered: Menus) -> Trade {
  claim result.households == valley.households(town).map(taste => Diner { taste }.plates(served))

  // Nobody remembers this branch in place of another, or a dumpling that wasn't served.
  claim every party in result.parties {
    party.from != town and remembered.get(party.from) == party.memory
  }

  claim result.coins() >= 0

  var parties = List<Party>()
  for from in town.neighbors() {
    invariant every party in parties {
      party.from != town and remembered.get(party.from) == party.memory and party.plates >= 0
    }

    memory = remembered.get(from) else continue
    traveler = Diner { taste: halfway(valley.taste(from), valley.taste(town)), memory }
    parties.push(Party { from, memory, plates: era_of(year).travelers * traveler.plates(served) })
  }

  Trade {
    households: valley.households(town).map(taste => Diner { taste }.plates(served)),
    parties,
  }
}

// Those who live on a road have picked up the tastes of both its ends.
fn halfway(a: Recipe, b: Recipe) -> Recipe { mix(it => (a.amount(it) + b.amount(it)) / 2) }

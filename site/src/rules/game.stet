// A game's state, and what always holds of it. Its parts have the rest of the rules.
import ./family { Cook, CookId, Family, Person, grandmother, grandmothers_last_year }
import ./market { Menus, Trade }
import ./moves { ApplicantNumber, Move, Refusal }
import ./recipe { Recipe }
import ./towns { Town }
import ./valley { Valley, ValleyNumber }

part stoves
part takings
part prices
part refusals
part play
part outlook

// The page runs nothing in these.
part rulebook
part claims/outlook
part claims/succession
part proofs/takings
part proofs/outlook

pub const last_year = 30
pub const starting_coins = 200
pub const most_years_added = 3

// One branch's line in the ledger, for one year.
pub data Takings { year: Int, town: Town, cook: CookId, served: Recipe, coins: Int }

pub type Game {
  pub readonly valley: Valley,
  pub readonly family: Family = Family(),
  pub readonly year: Int = 1,
  pub readonly coins: Int = starting_coins,
  pub readonly spent: Int = 0,
  // The part of `spent` that comes out of the fortune, which is all but branches and successors.
  pub readonly deductions: Int = 0,
  pub readonly ledger: List<Takings> = [],
  // Those whose time is taken this year. A hire, an apprenticeship, a visit home, a retraining and
  // a handover each take two people's.
  busy: List<CookId> = [],
}
  claim 1 <= @year <= last_year + 1
  claim @coins >= 0
  claim @coins == starting_coins + @ledger.sum(line => line.coins) - @spent
  claim 0 <= @deductions <= @spent
  claim every id in @busy { id < @family.cooks.size }
  // A town's cooks have the stove in turn, so it never has two, and only the newest can be waiting.
  claim every later, successor in @family.cooks {
    every earlier in 0..later {
      @family.cooks[earlier].person.town != successor.person.town
        or (@has_begun(earlier)
          and min(@family.cooks[earlier].person.last_year, last_year) < successor.person.first_year)
    }
  }
  // An apprentice starts the year after their town's cook ends, and is still there to do so.
  claim every id, _ in @family.cooks { @has_begun(id) or is_next_in_line(@family, id) }
  // Each line of the ledger is for a year that has ended, and names who was at that stove then.
  claim every line in @ledger {
    1 <= line.year < @year
      and line.cook < @family.cooks.size
      and @family.cooks[line.cook].person.town == line.town
      and @family.cooks[line.cook].person.first_year <= line.year
      and @family.cooks[line.cook].person.last_year >= line.year
  }
  claim @ledger.all_distinct(line => (line.year, line.town))
  // These two keep the ledger's sums from overflowing.
  claim @ledger.size <= Town.all.size * (@year - 1)
  claim every line in @ledger { 0 <= line.coins <= market.takings_ceiling }
  // Travelers' memories and the tasting chart both rest on the past staying as it was.
  claim every pub method {
    @ledger.size >= old @ledger.size and @ledger[..old @ledger.size] == old @ledger
  }
  claim every pub method { identical(@valley, old @valley) }

pub fn Game.new(number: ValleyNumber) -> Game {
  claim result.year == 1 and result.coins == starting_coins and result.fortune() == 0
  claim result.ledger.is_empty() and result.busy.is_empty()

  // Grandmother begins alone, and cooks at home until she retires after year 20.
  claim result.family.cooks is [only]
    and only.person.town == :old_well
    and only.person.first_year == 1
    and only.person.last_year == 20

  Game { valley: Valley(number) }
}

pub fn Game.total_takings(self) -> Int { @ledger.sum(line => line.coins) }

// The score. Visits, retraining, apprentices, pensions and bonuses come out of it, so they're
// costly even when the purse is full.
pub fn Game.fortune(self) -> Int { @total_takings() - @deductions }

pub fn Game.is_over(self) -> Bool { @year > last_year }

// The year whose cooks and diners are on show. A game that's over stays as it ended.
pub fn Game.shown_year(self) -> Int { min(@year, last_year) }

pub fn Game.has_next_year(self) -> Bool { @year < last_year }

pub fn Game.is_busy(self, id: CookId) -> Bool { @busy.has(id) }

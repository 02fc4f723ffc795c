// All that chance decides: what each town likes, and who comes asking for work. It follows from
// the valley's number alone, so a game can be played again, or passed to a friend.
import random
import ./recipe { Hands, Ingredient, Measure, Recipe, mix, original }
import ./towns { Town, home }

pub const valley_count = 9999

pub type ValleyNumber = Int where 1 <= it <= valley_count, "Choose a number from 1 to 9999."

pub data Applicant { name: Text, hands: Hands, years: Int }

data Palate { taste: Recipe, households: List<Recipe> }

pub type Valley { pub readonly number: ValleyNumber, palates: List<Palate> }
  claim @palates.size == Town.all.size
  claim every at, palate in @palates { palate.households.size == Town.all[at].households }

pub const applicants_per_town = 3

// Besides her own, this many towns like dumplings just as Grandmother makes them.
const traditional_towns = 3

const names: List<Text> = [
  "Mei", "Bao", "Lan", "Jun", "Ping", "Tao", "Xiu", "Wen", "Hua", "Bo", "Yan", "Feng", "Ling",
  "Kai", "Shu", "Ming", "Rong", "Dai", "Qing", "Hao", "Ning", "Lei", "Yun", "Gang", "Su", "Chen",
  "An", "Jie", "Fang", "Long", "Ting", "Wei", "Hong", "Zhen", "Lu", "Peng", "Yue", "Shan", "Cai",
  "Dong", "Min", "Qiu", "Ren", "Tian", "Xia", "Yi", "Zhu", "Kun", "Na", "Song", "Fei", "Guo", "Hui",
]

pub fn Valley.new(number: ValleyNumber) -> Valley {
  var rng = random.new(number)
  var cravings = all_cravings(), palates = List<Palate>()
  rng.shuffle(edit cravings)
  cravings.insert(Int(home), none)

  for town in Town.all {
    taste = if cravings[Int(town)] is some(craving) {
      town_taste(edit rng, town, craving)
    } else {
      original
    }

    households =
      List.filled_by(town.households, _ => mix(it => taste.amount(it) + rng.between(-6, 6)))
    palates.push(Palate { taste, households })
  }

  Valley { number, palates }
}

// Wanting more of an ingredient has the sign 1, and wanting less has -1.
data Craving { ingredient: Ingredient, sign: Int }

// Every accident has one town that prefers it.
fn all_cravings() -> List<Craving?> {
  var cravings: List<Craving?> = List.filled(traditional_towns, none)
  for ingredient in Ingredient.all {
    for sign in [1, -1] { cravings.push(Craving { ingredient, sign }) }
  }

  cravings
}

// Tastes grow stranger with the distance from home, so the far ones take generations to reach.
fn town_taste(edit rng: random.Rng, town: Town, craving: Craving) -> Recipe {
  strength = 14 + 7 * town.roads_from_home + rng.below(6)
  mix(it => if it == craving.ingredient { 100 + craving.sign * strength } else { 100 })
}

pub fn Valley.taste(self, town: Town) -> Recipe { @palates[Int(town)].taste }

// Each household's own taste, which is near the town's.
pub fn Valley.households(self, town: Town) -> List<Recipe> { @palates[Int(town)].households }

pub fn Valley.applicants(self, year: Int, town: Town) -> List<Applicant> {
  claim result.size == applicants_per_town
  claim every applicant in result { 9 <= applicant.years <= 16 }

  var rng = random.stream(@number, year * Town.all.size + Int(town))
  rng.sample(names, applicants_per_town)
    .map(name => Applicant { name, hands: odd_hands(edit rng), years: rng.between(9, 16) })
}

// One measure is well off, and the rest are only a little.
fn odd_hands(edit rng: random.Rng) -> Hands {
  var measures: List<Measure> = List.filled_by(4, _ => rng.between(97, 103))
  quirk = rng.between(10, 25)
  odd_one = rng.below(4)
  measures[odd_one] = if rng.chance(0.5) { 100 + quirk } else { 100 - quirk }
  Hands { flour: measures[0], pork: measures[1], ginger: measures[2], chili: measures[3] }
}

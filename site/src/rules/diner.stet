// How a diner decides. All that they go by is in Diner: a taste, and perhaps a memory.
import ./recipe { Recipe, distance }

pub const most_for_taste = 20
const points_per_plate = 3

// A traveler adds this many plates for the very dumpling that they remember, and one fewer for
// each few points of difference, which soon turns the reward into a punishment.
pub const most_for_memory = 3
const points_per_remembered_plate = 7

pub data Diner {
  // The dumpling that they'd like best.
  taste: Recipe,
  // What they were served at another branch. Only travelers have been to one.
  memory: Recipe? = none,
}

// How many plates of this recipe the diner orders in a year.
pub fn Diner.plates(self, served: Recipe) -> Int {
  claim 0 <= result <= most_for_taste + most_for_memory
  claim if @memory is none { result == max(0, 20 - distance(@taste, served) / 3) }
  claim if @memory is some(memory) {
    result == max(0, 23 - distance(@taste, served) / 3 - distance(memory, served) / 7)
  }

  liking = most_for_taste - distance(@taste, served) / points_per_plate
  max(0, liking + (@memory.map(memory => recognition(memory, served)) else 0))
}

// The plates that a memory adds to an order, or takes from it.
pub fn recognition(memory: Recipe, served: Recipe) -> Int {
  most_for_memory - distance(memory, served) / points_per_remembered_plate
}

pub proof fn nearer_taste_never_sells_less(taste: Recipe, near: Recipe, far: Recipe) {
  require distance(taste, near) <= distance(taste, far)
  claim Diner { taste }.plates(near) >= Diner { taste }.plates(far)
  claim Diner { taste }.plates(taste) == 20
}

pub proof fn inconsistency_never_pays(taste: Recipe, served: Recipe, like: Recipe, unlike: Recipe) {
  require distance(like, served) <= distance(unlike, served)
  claim Diner { taste, memory: like }.plates(served)
    >= Diner { taste, memory: unlike }.plates(served)
}

pub proof fn a_gap_of_28_is_punished(taste: Recipe, served: Recipe, memory: Recipe) {
  require distance(memory, served) >= 28 and Diner { taste }.plates(served) > 0
  claim Diner { taste, memory }.plates(served) < Diner { taste }.plates(served)
}

const fiery = Recipe { chili: 140 }

test "a diner orders a plate less for every 8 points from their taste" {
  diner = Diner { taste: fiery }
  expect diner.plates(Recipe { chili: 133 }) == 10
  expect diner.plates(Recipe { chili: 132 }) == 9
  expect diner.plates(Recipe {}) == 5
  expect diner.plates(Recipe { flour: 200 }) == 0
}

test "a traveler rewards the dumpling that they remember, and punishes a different one" {
  expect Diner { taste: fiery, memory: fiery }.plates(fiery) == 14
  expect Diner { taste: fiery, memory: Recipe { chili: 111 } }.plates(fiery) == 10
  expect Diner { taste: fiery, memory: Recipe { chili: 110 } }.plates(fiery) == 9
  expect Diner { taste: fiery, memory: Recipe { chili: 40 } }.plates(fiery) == 0
}

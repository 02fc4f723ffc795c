const fiery = Recipe { chili: 140 }

test "a diner orders a plate less for every 3 points from their taste" {
  diner = Diner { taste: fiery }
  expect diner.plates(Recipe { chili: 138 }) == 20
  expect diner.plates(Recipe { chili: 137 }) == 19
  expect diner.plates(Recipe {}) == 7
  expect diner.plates(Recipe { flour: 200 }) == 0
}

test "a traveler rewards the dumpling that they remember, and punishes a different one" {
  expect Diner { taste: fiery, memory: fiery }.plates(fiery) == 23
  expect Diner { taste: fiery, memory: Recipe { chili: 113 } }.plates(fiery) == 20
  expect Diner { taste: fiery, memory: Recipe { chili: 112 } }.plates(fiery) == 19
  expect Diner { taste: fiery, memory: Recipe { flour: 300 } }.plates(fiery) == 0
}

test "a fond memory doesn't sell a dumpling that's far from the traveler's taste" {
  plates = [200, 206, 209, 300].map(chili => {
    served = Recipe { chili }
    Diner { taste: fiery, memory: served }.plates(served)
  })

  expect plates == [3, 1, 0, 0]
}

test "a recipe is faithful until an ingredient is 12 points out" {
  expect flavor_of(Recipe { flour: 111, chili: 89 }) == :faithful
  expect flavor_of(Recipe { flour: 111, chili: 88 }) == :mild
}

test "the strongest two notes are named, and a tie goes to the earlier ingredient" {
  expect describe(Recipe {}) == "faithful"
  expect describe(Recipe { ginger: 130 }) == "gingery"
  expect describe(Recipe { flour: 115, pork: 80, chili: 140 }) == "fiery and lean"
  expect describe(Recipe { flour: 80, pork: 120 }) == "delicate and meaty"
}

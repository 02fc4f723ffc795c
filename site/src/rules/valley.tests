import ./flavor { Flavor, flavor_of }

test "home likes the original, and every accident has one town that prefers it" (
  number: ValleyNumber,
) {
  valley = Valley(number)
  expect valley.taste(home) == original
  for wanted in Flavor.all {
    fans = Town.all.count(town => flavor_of(valley.taste(town)) == wanted)
    expect fans == (if wanted == :faithful { 4 } else { 1 })
  }
}

test "each household's taste is near its town's" (number: ValleyNumber, town: Town) {
  valley = Valley(number)
  expect valley.households(town).size == town.households
  expect valley.households(town).all(taste => recipe.distance(taste, valley.taste(town)) <= 24)
}

test "nobody has Grandmother's hands" (number: ValleyNumber, town: Town, year: u8) {
  applicants = Valley(number).applicants(year, town)
  expect applicants.size == 3
  expect applicants.all(it => 10 <= it.hands.reproduce(original).drift() <= 34)
}

test "a number always gives the same valley, and each year brings new applicants" {
  expect Valley(7) == Valley(7) and Valley(7).palates != Valley(8).palates
  expect Valley(7).applicants(1, home) == Valley(7).applicants(1, home)
  expect Valley(7).applicants(1, home) != Valley(7).applicants(2, home)
}

import ./recipe { original }
import ./towns { home }

// In this valley, Old Well and Plum Ford both like the original.
fn plain_valley() -> Valley {
  for number in 1..100 {
    if Valley(number).taste(:plum_ford) == original { return Valley(number) }
  }

  panic("no valley has a traditional Plum Ford")
}

fn travelers_plates(year: Int, from: Town, memory: Recipe) -> Int {
  trade(plain_valley(), year, home, original, Map.of([from], it => (it, memory))).from_travelers()
}

test "the roads get busier in years 9 and 23" {
  expect [1, 8, 9, 22, 23, 30].map(year => travelers_plates(year, :plum_ford, original))
    == [23, 23, 46, 46, 92, 92]
}

test "a branch pays for its neighbor's drift" {
  expect travelers_plates(1, :plum_ford, Recipe { chili: 160 }) == 15
}

test "travelers only come from a branch that's one road away" {
  expect travelers_plates(1, :heron_port, original) == 0
  expect travelers_plates(1, home, original) == 0
}

test "a town that prefers an accident buys more of it than of the original" (
  number: valley.ValleyNumber,
  town: Town,
) {
  land = Valley(number)
  if land.taste(town) == original { return }
  expect trade(land, 1, town, land.taste(town), Map()).coins()
    > trade(land, 1, town, original, Map()).coins()
}

test "each measure scales its own ingredient" {
  hands = Hands { flour: 120, pork: 90, ginger: 105, chili: 75 }
  shown = Recipe { flour: 110, pork: 50, ginger: 130, chili: 99 }
  expect hands.reproduce(shown) == Recipe { flour: 132, pork: 45, ginger: 137, chili: 74 }
}

test "drift builds up along a line of large hands, and small ones can undo it" {
  large = Hands { chili: 125 }
  expect large.reproduce(large.reproduce(original)).drift() == 56
  expect Hands { chili: 80 }.reproduce(large.reproduce(original)) == original
}

test "an amount stops at its limits" {
  extreme = Recipe { flour: 290, pork: 26 }
  expect Hands { flour: 125, pork: 75 }.reproduce(extreme) == Recipe { flour: 300, pork: 25 }
}

test "too much of one thing doesn't make up for too little of another" {
  expect Recipe { flour: 110, pork: 90, ginger: 103, chili: 96 }.drift() == 27
}

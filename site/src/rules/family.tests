fn person(hands: Hands) -> Person {
  Person { name: "Mei", hands, town: home, first_year: 1, last_year: 9 }
}

// Grandmother taught 1 and 4, 1 taught 2, and 2 taught 3.
fn sample() -> Family {
  var family = Family()
  family.add_cook(person(Hands { chili: 120 }), grandmother)
  family.add_cook(person(Hands { chili: 110 }), 1)
  family.add_cook(person(Hands { flour: 80 }), 2)
  family.add_cook(person(Hands { pork: 90 }), grandmother)
  family
}

test "a recipe carries the mark of every hand that it passed through" {
  expect sample().cooks[3].recipe() == Recipe { flour: 80, chili: 132 }
  expect sample().line(3) == [3, 2, 1, 0]
}

test "a retaught cook brings their pupils into the new line, but not to the new recipe" {
  var family = sample()
  family.reteach(2, grandmother)
  expect family.cooks[2].recipe() == Recipe { chili: 110 }
  expect family.cooks[3].recipe() == Recipe { flour: 80, chili: 132 }
  expect family.line(3) == [3, 2, 0]
  expect family.cooks.map(cook => cook.generation) == [0, 1, 1, 2, 1]
}

test "a cook descends from just those in their line" {
  (id, elder) = (each(0..5), each(0..5))
  expect sample().descends_from(id, elder) == sample().line(id).has(elder)
}

test "namesakes are numbered" {
  expect sample().unused_name("Me") == "Me"
  expect sample().unused_name("Mei") == "Mei V"
}

// The table of cooks uses their names as its keys.
test "no two cooks get the same name, even when the numerals run out" {
  var family = Family()
  for _ in 0..8 {
    family.add_cook(Person { ..person(Hands {}), name: family.unused_name("Mei") }, grandmother)
  }

  expect family.cooks[1..].map(cook => cook.person.name)
    == ["Mei", "Mei II", "Mei III", "Mei IV", "Mei V", "Mei VI", "Mei 7", "Mei 8"]
}

import ./recipe { Hands }

// Each number picks the next cook's teacher from among those already hired.
fn family_of(teachers: [u8]) -> Family {
  var grown = Family()
  for teacher in teachers {
    person = family.Person {
      name: "Mei",
      hands: Hands {},
      town: :old_well,
      first_year: 1,
      last_year: 9,
    }

    grown.add_cook(person, Int(teacher) % grown.cooks.size)
  }

  grown
}

test "a late pupil joins their teacher's branch of the tree" {
  grown = family_of([0, 0, 1, 1])
  expect family_order(grown) == [0, 1, 3, 4, 2]
  expect columns(grown) == [1.0, 0.5, 2.0, 0.0, 1.0]
}

test "cooks of one generation are at least a column apart" (teachers: [u8; 12]) {
  grown = family_of(teachers)
  places = columns(grown)
  for id, cook in grown.cooks {
    for other in 0..id {
      expect cook.generation != grown.cooks[other].generation
        or (places[id] - places[other]).abs() >= 1.0
    }
  }
}

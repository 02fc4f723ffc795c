// The rules as README.md gives them, for the claims in game.stet and its parts. Nothing here runs.
// It's written apart from the code that it checks, so that one slip can't change both.
part of game

// Whether there's such a cook, and they've had the stove. A game that's over stays as it ended.
spec fn Game.has_begun(self, id: Int) -> Bool {
  0 <= id < @family.cooks.size and @family.cooks[id].person.first_year <= min(@year, 30)
}

spec fn Game.is_working(self, id: Int) -> Bool {
  @has_begun(id) and min(@year, 30) <= @family.cooks[id].person.last_year
}

// Whether this is a town's apprentice.
spec fn Game.waits_in(self, id: Int, town: Town) -> Bool {
  0 <= id < @family.cooks.size and not @has_begun(id) and @family.cooks[id].person.town == town
}

// Whether an apprentice has a cook's stove from the year after that cook's last.
spec fn comes_next(cook: Person, apprentice: Person) -> Bool {
  cook.town == apprentice.town and apprentice.first_year == min(cook.last_year, 30) + 1
}

// Whether someone comes next after an earlier cook, and stays until then or to the end.
spec fn is_next_in_line(family: Family, id: Int) -> Bool {
  apprentice = family.cooks.get(id) else return false
  apprentice.person.last_year >= min(apprentice.person.first_year, 30)
    and any earlier in 0..id { comes_next(family.cooks[earlier].person, apprentice.person) }
}

spec fn Game.cooks_in(self, id: Int, town: Town) -> Bool {
  @is_working(id) and @family.cooks[id].person.town == town
}

spec fn Game.is_latest_in(self, id: Int, town: Town) -> Bool {
  @has_begun(id)
    and @family.cooks[id].person.town == town
    and every later in id + 1..@family.cooks.size {
      @family.cooks[later].person.town != town or @waits_in(later, town)
    }
}

// Whether this cook is near enough to teach a town's new one.
spec fn Game.can_teach_in(self, id: Int, town: Town) -> Bool {
  cook = @family.cooks.get(id) else return false
  branch = cook.person.town
  @is_latest_in(id, branch) and (branch == town or town.is_next_to(branch))
}

// Whether a town has a cook who can take a lesson from this teacher now.
spec fn Game.can_learn_from(self, town: Town, teacher: CookId) -> Bool {
  require teacher < @family.cooks.size

  any pupil in 1..@family.cooks.size {
    @cooks_in(pupil, town) and not @busy.has(pupil) and not @family.descends_from(teacher, pupil)
  }
}

// Whether a town has a cook whom this applicant could follow, by staying longer or to the end.
spec fn Game.could_follow(self, town: Town, applicant: ApplicantNumber) -> Bool {
  leaves_after = @applicants(town)[applicant].last_year
  any id, cook in @family.cooks {
    @cooks_in(id, town) and (leaves_after > cook.person.last_year or leaves_after >= 30)
  }
}

// Whether a town has an apprentice and a cook other than Grandmother, who both have time.
spec fn Game.has_free_pair(self, town: Town) -> Bool {
  (any id in 1..@family.cooks.size { @cooks_in(id, town) and not @busy.has(id) })
    and any id in 1..@family.cooks.size { @waits_in(id, town) and not @busy.has(id) }
}

// The new last year of a cook who stays on now.
spec fn Game.stays_through(self) -> Int {
  if @year <= 27 { @year + 3 } else { 30 }
}

// Whether a town's cook is in their last year, and can be asked to stay on.
spec fn Game.agrees_to_stay(self, town: Town) -> Bool {
  @year <= 29 and any id, cook in @family.cooks {
    id != grandmother
      and @cooks_in(id, town)
      and cook.person.last_year == @year
      and not cook.person.has_stayed_on
  }
}

// Whether any apprentice in a town would outlast a cook who stayed on, or stays to the end.
spec fn Game.apprentice_can_wait(self, town: Town) -> Bool {
  every id, cook in @family.cooks {
    if @waits_in(id, town) {
      cook.person.last_year > @stays_through() or cook.person.last_year >= 30
    }
  }
}

spec fn Game.allows(self, move: Move) -> Bool {
  @year <= 30 and @price(move) <= @coins and match move {
    :hire(town, _, teacher) => @can_teach_in(teacher, town)
      and not @busy.has(teacher)
      and every id, _ in @family.cooks { not @cooks_in(id, town) }
    :visit_home(town) =>
      @year <= 20 and not @busy.has(grandmother) and @can_learn_from(town, grandmother)
    :retrain(town, teacher) => teacher != grandmother
      and @is_working(teacher)
      and not @busy.has(teacher)
      and @can_learn_from(town, teacher)
    :take_apprentice(town, applicant, teacher) => @year <= 29
      and @can_teach_in(teacher, town)
      and not @busy.has(teacher)
      and @could_follow(town, applicant)
      and every id, _ in @family.cooks { not @waits_in(id, town) }
    :hand_over(town) => @has_free_pair(town)
    :stay_on(town) => @agrees_to_stay(town) and @apprentice_can_wait(town)
    :end_year => true
  }
}

// The cook who is already in the family, and whom this move would teach again.
spec fn Game.pupil_of(self, move: Move) -> CookId? {
  match move {
    :visit_home(town) | :retrain(town, _) => @working_cook(town)
    else => none
  }
}

// A handover ends the cook's stay with last year, and begins the apprentice's with this one. A cook
// who stays on puts off their apprentice's turn.
spec fn Game.person_after(self, id: CookId, move: Move) -> Person {
  require id < @family.cooks.size

  person = @family.cooks[id].person
  match move {
    :hand_over(town) if @cooks_in(id, town) => Person { ..person, last_year: @year - 1 }
    :hand_over(town) if @waits_in(id, town) => Person { ..person, first_year: @year }
    :stay_on(town) if @cooks_in(id, town) => Person {
      ..person,
      last_year: @stays_through(),
      has_stayed_on: true,
    }
    :stay_on(town) if @waits_in(id, town) => Person { ..person, first_year: @stays_through() + 1 }
    else => person
  }
}

// Whether a cook would give or take this move's lesson. A new cook gets the next id.
spec fn Game.attends(self, id: CookId, move: Move) -> Bool {
  match move {
    :hire(_, _, teacher) | :take_apprentice(_, _, teacher) =>
      id == teacher or id == @family.cooks.size
    :visit_home(town) => id == grandmother or @cooks_in(id, town)
    :retrain(town, teacher) => id == teacher or @cooks_in(id, town)
    :hand_over(town) => @cooks_in(id, town) or @waits_in(id, town)
    :stay_on(_) | :end_year => false
  }
}

spec fn Game.menu_in(self, town: Town) -> Recipe? {
  @working_cook(town).map(id => @family.cooks[id].recipe())
}

spec fn Game.is_last_years(self, line: Takings) -> Bool { line.year + 1 == min(@year, 30) }

// What those who ate at this line's branch order in `town`. They only come from next door, and only
// in the year after their meal.
spec fn Game.travelers_order(self, eaten: Takings, town: Town, served: Recipe) -> Int {
  if not (@is_last_years(eaten) and town.is_next_to(eaten.town)) { return 0 }
  market.road_order(@valley, @year, eaten.town, eaten.served, town, served)
}

// The brief's third rule: diners choose by their own taste and their memory of other branches.
spec fn Game.plates_ordered(self, town: Town, served: Recipe) -> Int {
  market.households_order(@valley, town, served)
    + @ledger.sum(eaten => @travelers_order(eaten, town, served))
}

// Who has each stove and until when, who can teach there, and who has applied for it.
part of game

// The last cook to have had a town's stove. They may have retired since, but can still teach.
pub fn Game.latest_cook(self, town: Town) -> CookId? {
  claim if result is some(id) { @is_latest_in(id, town) }
  claim every id, _ in @family.cooks {
    if @is_latest_in(id, town) { result == id }
  }

  now = @shown_year()
  @family.cooks.find_last_where(cook => cook.person.town == town and cook.person.first_year <= now)
}

// The cook at a town's stove, which is none if it has no branch or the branch is shuttered.
pub fn Game.working_cook(self, town: Town) -> CookId? {
  claim if result is some(id) { @cooks_in(id, town) }
  claim every id, _ in @family.cooks {
    if @cooks_in(id, town) { result == id }
  }

  id = try @latest_cook(town)
  if @shown_year() <= @family.cooks[id].person.last_year { id } else { none }
}

// Whether a cook is still waiting for their stove.
pub fn Game.is_apprentice(self, id: CookId) -> Bool {
  require id < @family.cooks.size
  claim result == not @has_begun(id)

  @shown_year() < @family.cooks[id].person.first_year
}

pub fn Game.apprentice(self, town: Town) -> CookId? {
  claim if result is some(id) { @waits_in(id, town) }
  claim every id, _ in @family.cooks {
    if @waits_in(id, town) { result == id }
  }

  // Nobody waits at an empty stove.
  claim if result is not none { @working_cook(town) is not none }

  id = try @family.cooks.find_last_where(cook => cook.person.town == town)
  if @is_apprentice(id) { id } else { none }
}

pub fn Game.is_shuttered(self, town: Town) -> Bool {
  @latest_cook(town) is not none and @working_cook(town) is none
}

// This counts a branch that's shuttered too.
pub fn Game.branch_count(self) -> Size { Town.all.count(town => @latest_cook(town) is not none) }

// The first year in which today's cook won't be at a town's stove. It's this year if there's no
// cook, and the one after the last if they stay to the end.
pub fn Game.stove_free_from(self, town: Town) -> Int {
  id = @working_cook(town) else return @year
  min(@family.cooks[id].person.last_year, last_year) + 1
}

// How many years a town's cook would add by staying on.
fn Game.years_added(self, town: Town) -> Int {
  min(most_years_added, last_year + 1 - @stove_free_from(town))
}

// The new last year of a town's cook, if they're asked now and stay on.
pub fn Game.last_year_if_kept(self, town: Town) -> Int {
  claim if @agrees_to_stay(town) { result == @stays_through() }

  @year + @years_added(town)
}

// Whether a town has room for an apprentice, even if none of this year's applicants would do.
pub fn Game.wants_apprentice(self, town: Town) -> Bool {
  @has_next_year() and @working_cook(town) is not none and @apprentice(town) is none
}

// Whether a town's cook is in their last year, with nobody to follow them and a year still to come.
pub fn Game.is_about_to_shut(self, town: Town) -> Bool {
  claim result
    == (@year <= 29
      and (any id, cook in @family.cooks { @cooks_in(id, town) and cook.person.last_year == @year })
      and every id, _ in @family.cooks { not @waits_in(id, town) })

  @wants_apprentice(town) and @stove_free_from(town) == @year + 1
}

// This year's applicants for a town's stove, as they'd be entered in the family.
pub fn Game.applicants(self, town: Town) -> List<Person> {
  claim result.size == valley.applicants_per_town
  claim every person in result {
    person.town == town
      and person.first_year == @stove_free_from(town)
      and 9 <= person.last_year - @year + 1 <= 16
      and not person.has_stayed_on
  }

  @valley.applicants(@year, town).map(it => Person {
    name: @family.unused_name(it.name),
    hands: it.hands,
    town,
    first_year: @stove_free_from(town),
    last_year: @year + it.years - 1,
  })
}

// A new cook learns from the branch's last one, or from one who is a road away.
pub fn Game.local_teachers(self, town: Town) -> List<CookId> {
  claim every id: CookId { result.has(id) == @can_teach_in(id, town) }

  ([town] + town.neighbors()).filter_map(near => @latest_cook(near))
}

// Anyone at a stove will travel to retrain another cook, apart from Grandmother.
pub fn Game.traveling_teachers(self) -> List<CookId> {
  claim every id: CookId { result.has(id) == (id != grandmother and @is_working(id)) }

  Town.all.filter_map(town => @working_cook(town)).filter(id => id != grandmother)
}

// What the branches serve, and what they take for it.
part of game

pub fn Game.menus(self) -> Menus {
  claim every town: Town { result.get(town) == @menu_in(town) }

  var menus: Menus = Map()
  for at, town in Town.all {
    invariant every other: Town {
      menus.get(other) == if Int(other) < at { @menu_in(other) } else { none }
    }

    if @working_cook(town) is some(id) { menus[town] = @family.cooks[id].recipe() }
  }

  menus
}

// What travelers remember, which is what was served the year before.
pub fn Game.remembered(self) -> Menus {
  claim every line in @ledger {
    if @is_last_years(line) { result.get(line.town) == line.served }
  }

  claim every town, _ in result {
    any line in @ledger { @is_last_years(line) and line.town == town }
  }

  year_before = @shown_year() - 1
  Map.of(@ledger.filter(line => line.year == year_before), line => (line.town, line.served))
}

// What this year's diners in a town would order of a recipe.
pub fn Game.trade(self, town: Town, served: Recipe) -> Trade {
  claim result.coins() == @plates_ordered(town, served)

  proof orders_by_road(self, town, served, @remembered())
  market.trade(@valley, @year, town, served, @remembered())
}

// What each open branch will take if the year ends now.
pub fn Game.takings(self) -> List<Takings> {
  // Everyone who is at a stove has one line, and nobody else has any.
  claim every line in result { line.year == @year and @cooks_in(line.cook, line.town) }
  claim every id, _ in @family.cooks {
    if @is_working(id) {
      any line in result { line.cook == id }
    }
  }

  claim result.all_distinct(line => line.town) and result.size <= Town.all.size

  claim every line in result { 0 <= line.coins <= market.takings_ceiling }
  claim every line in result { line.coins == @plates_ordered(line.town, line.served) }
  claim every line in result { line.served == @family.cooks[line.cook].recipe() }

  var lines = List<Takings>()
  for at, town in Town.all {
    // The cooks of the towns so far have their lines.
    invariant every id, member in @family.cooks {
      if @is_working(id) and Int(member.person.town) < at {
        any line in lines { line.cook == id }
      }
    }

    cook = @working_cook(town) else continue
    served = @family.cooks[cook].recipe()
    lines.push(Takings { year: @year, town, cook, served, coins: @trade(town, served).coins() })
  }

  lines
}

// What the whole chain will take if the year ends now.
pub fn Game.due(self) -> Int { @takings().sum(line => line.coins) }

// Making a move. All the functions that change a game are here.
part of game

// This is the only way for another module to change a game.
pub fn Game.play(edit self, move: Move) {
  // The only recursion follows a line of teachers.
  claim never panics except ["deep recursion"]
  claim terminates

  claim fails == (old @refusal(move) is not none)
  claim if fails { identical(self, old self) }
  claim if succeeds { @spent == old @spent + old @price(move) }

  // The fortune gains the year's takings and loses the price of anything but a hire.
  claim if succeeds {
    @fortune() - old @fortune() == match move {
      :hire(_, _, _) => 0
      :visit_home(_) | :retrain(_, _) | :take_apprentice(_, _, _) | :hand_over(_) | :stay_on(_) =>
        -(old @price(move))
      :end_year => (old @takings()).sum(line => line.coins)
    }
  }

  // However badly things go, a player can end the year, and is no poorer for it.
  claim if move == :end_year and not old @is_over() {
    succeeds and @year == old @year + 1 and @coins >= old @coins
  }

  // Nobody leaves the family, and nobody's hands change. Only a handover or staying on changes
  // anyone's years.
  claim @family.cooks.size >= old @family.cooks.size
  claim every id, before in old @family.cooks {
    @family.cooks[id].person == if succeeds { old @person_after(id, move) } else { before.person }
  }

  // Nobody stays on twice: a stay only grows for someone who hasn't yet, and that's never
  // forgotten.
  claim every id, before in old @family.cooks {
    if before.person.has_stayed_on { @family.cooks[id].person.has_stayed_on }
  }

  claim every id, before in old @family.cooks {
    if @family.cooks[id].person.last_year > before.person.last_year {
      id != grandmother
        and not before.person.has_stayed_on
        and @family.cooks[id].person.has_stayed_on
    }
  }

  // A hire or an apprenticeship adds the applicant who was chosen, and no other move adds anyone.
  claim if succeeds and move is :hire(town, applicant, _) | :take_apprentice(town, applicant, _) {
    @family.cooks.size == old @family.cooks.size + 1
      and @family.cooks[old @family.cooks.size].person == (old self).applicants(town)[applicant]
  } else {
    @family.cooks.size == old @family.cooks.size
  }

  // A new apprentice waits, and leaves everyone at the stove that they had.
  claim if succeeds and move is :take_apprentice(town, _, _) {
    @waits_in(old @family.cooks.size, town)
      and every id, _ in old @family.cooks { @is_working(id) == old @is_working(id) }
  }

  // Keeping one cook costs nobody else their stove.
  claim if succeeds and move is :stay_on(_) {
    every id, _ in @family.cooks { @is_working(id) == old @is_working(id) }
  }

  // Only the pupil of a lesson gets another recipe or another teacher.
  claim every id, before in old @family.cooks {
    old @pupil_of(move) == id
      or (@family.cooks[id].recipe() == before.recipe()
        and @family.cooks[id].teacher == before.teacher)
  }

  // That pupil, or a new cook, makes their teacher's recipe with their own hands.
  claim every id, cook in @family.cooks {
    if succeeds and (old @pupil_of(move) == id or id >= old @family.cooks.size) {
      cook.teacher == move.teacher()
        and cook.teacher is some(teacher)
        and cook.recipe() == cook.person.hands.reproduce(@family.cooks[teacher].recipe())
    }
  }

  // A move leaves the family just as its card supposed, and the year's end pays what was due.
  claim if succeeds and move != :end_year {
    old @supposing(move) is some(supposed) and identical(supposed.family, @family)
  }

  claim if succeeds and move == :end_year {
    identical(@family, old @family) and @coins == old @coins + old @due()
  }

  // Nobody is at two lessons in a year: a lesson needs both its people free, and leaves them busy
  // until the year ends. It takes nobody else's time.
  claim every id: CookId {
    if succeeds and old @attends(id, move) { not old @busy.has(id) }
  }

  claim every id: CookId {
    if succeeds {
      @busy.has(id) == (move != :end_year and (old @busy.has(id) or old @attends(id, move)))
    }
  }

  // Only the year's end moves time on or writes in the ledger, and it writes that year's takings.
  claim if move != :end_year { @year == old @year and @ledger == old @ledger }
  claim if move == :end_year and succeeds { @ledger == old @ledger + old @takings() }

  if @refusal(move) is some(refusal) { fail refusal }
  price = @price(move)
  proof sum_bounds(@ledger, line => line.coins, 0, market.takings_ceiling)
  @coins -= price
  @spent += price
  if move is not :hire(_, _, _) { @deductions += price }
  @carry_out(move)
}

// All of a move apart from paying for it.
fn Game.carry_out(edit self, move: Move) {
  proved require @refusal(move) is none | some(:too_poor(_))
  claim @family.cooks.size >= old @family.cooks.size
  claim every id, _ in old @family.cooks { @family.cooks[id].person == old @person_after(id, move) }

  match move {
    :hire(town, applicant, teacher) | :take_apprentice(town, applicant, teacher) =>
      @add_cook(town, applicant, teacher)
    :visit_home(town) => @give_lesson(town, grandmother)
    :retrain(town, teacher) => @give_lesson(town, teacher)
    :hand_over(town) => @hand_over(town)
    :stay_on(town) => @stay_on(town)
    :end_year => @end_year()
  }
}

// A hire has the stove at once, and an apprentice waits, as the applicant's first year says.
fn Game.add_cook(edit self, town: Town, applicant: ApplicantNumber, teacher: CookId) {
  proved require not @is_over()
  proved require @hiring_refusal(town, teacher) is none
    or @apprentice_refusal(town, applicant, teacher) is none

  pupil = @family.cooks.size
  @family.add_cook(@applicants(town)[applicant], teacher)
  @busy += [teacher, pupil]
}

fn Game.give_lesson(edit self, town: Town, teacher: CookId) {
  require teacher < @family.cooks.size
  proved require @lesson_refusal(town, teacher) is none

  pupil = @working_cook(town) else panic("a lesson with no pupil is refused")
  @busy += [teacher, pupil]
  @family.reteach(pupil, teacher)
}

fn Game.hand_over(edit self, town: Town) {
  proved require not @is_over() and @handover_refusal(town) is none
  claim @family.cooks.size == old @family.cooks.size
  claim every id, before in old @family.cooks {
    @family.cooks[id] == Cook { ..before, person: old @person_after(id, :hand_over(town)) }
  }

  claim every id: CookId {
    @busy.has(id) == (old @busy.has(id) or old @attends(id, :hand_over(town)))
  }

  cook = @working_cook(town) else panic("a handover with no cook is refused")
  apprentice = @apprentice(town) else panic("a handover with no apprentice is refused")
  @busy += [cook, apprentice]
  @family.hand_over(cook, apprentice, @year)
}

fn Game.stay_on(edit self, town: Town) {
  proved require not @is_over() and @staying_refusal(town) is none
  claim @family.cooks.size == old @family.cooks.size
  claim every id, before in old @family.cooks {
    @family.cooks[id] == Cook { ..before, person: old @person_after(id, :stay_on(town)) }
  }

  cook = @working_cook(town) else panic("staying on with no cook is refused")
  @family.stay_on(cook, @apprentice(town), @last_year_if_kept(town))
}

fn Game.end_year(edit self) {
  require not @is_over()

  lines = @takings()
  proof sum_bounds(lines, line => line.coins, 0, market.takings_ceiling)
  proof sum_bounds(@ledger, line => line.coins, 0, market.takings_ceiling)
  @coins += lines.sum(line => line.coins)
  @ledger += lines
  @busy.clear()
  @year += 1
}

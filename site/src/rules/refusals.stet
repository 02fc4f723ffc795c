// Which moves are allowed, and why the others aren't.
part of game

// Why a move can't be made, or none if it can.
pub fn Game.refusal(self, move: Move) -> Refusal? {
  claim (result is none) == @allows(move)

  if @is_over() { return :game_over }
  objection = match move {
    :hire(town, _, teacher) => @hiring_refusal(town, teacher)
    :visit_home(_) if @year > grandmothers_last_year => some(Refusal.grandmother_retired)
    :visit_home(town) => @lesson_refusal(town, grandmother)
    :retrain(town, teacher) if @traveling_teachers().has(teacher) => @lesson_refusal(town, teacher)
    :retrain(_, _) => some(Refusal.out_of_reach)
    :take_apprentice(town, applicant, teacher) => @apprentice_refusal(town, applicant, teacher)
    :hand_over(town) => @handover_refusal(town)
    :stay_on(town) => @staying_refusal(town)
    :end_year => none
  }

  if objection is none and @price(move) > @coins {
    :too_poor(@price(move) - @coins)
  } else {
    objection
  }
}

// Whether a move is allowed, or only waits on money or on somebody's time.
pub fn Game.is_conceivable(self, move: Move) -> Bool {
  @refusal(move) is none | some(:busy(_)) | some(:too_poor(_))
}

pub fn Game.can_hire(self, town: Town) -> Bool {
  @local_teachers(town).any(teacher => @refusal(:hire(town, 0, teacher)) is none)
}

// Whether a town's cook would agree to stay on, even if the purse or an apprentice is in the way.
pub fn Game.would_stay_on(self, town: Town) -> Bool {
  claim result == @agrees_to_stay(town)

  @refusal(:stay_on(town)) is none | some(:too_poor(_)) | some(:outstays_apprentice)
}

pub fn Game.retrainings(self, town: Town) -> List<Move> {
  @traveling_teachers().map(id => Move.retrain(town, id)).filter(move => @is_conceivable(move))
}

fn Game.hiring_refusal(self, town: Town, teacher: CookId) -> Refusal? {
  if @working_cook(town) is not none { return :stove_taken }
  @teacher_refusal(town, teacher)
}

fn Game.apprentice_refusal(
  self,
  town: Town,
  applicant: ApplicantNumber,
  teacher: CookId,
) -> Refusal? {
  if @working_cook(town) is none { return :no_cook }
  if not @has_next_year() { return :too_late }
  person = @applicants(town)[applicant]
  if person.last_year < min(person.first_year, last_year) { return :leaves_too_soon }
  if @apprentice(town) is not none { return :has_apprentice }
  @teacher_refusal(town, teacher)
}

fn Game.teacher_refusal(self, town: Town, teacher: CookId) -> Refusal? {
  if not @local_teachers(town).has(teacher) { return :out_of_reach }
  @busy_refusal(teacher)
}

fn Game.lesson_refusal(self, town: Town, teacher: CookId) -> Refusal? {
  pupil = @working_cook(town) else return :no_cook
  if pupil == grandmother { return :grandmother_stays }
  if @family.descends_from(teacher, pupil) { return :own_descendant }
  if @is_busy(pupil) { @busy_refusal(pupil) } else { @busy_refusal(teacher) }
}

fn Game.handover_refusal(self, town: Town) -> Refusal? {
  cook = @working_cook(town) else return :no_cook
  apprentice = @apprentice(town) else return :no_apprentice
  if cook == grandmother { return :grandmother_stays }
  if @is_busy(apprentice) { @busy_refusal(apprentice) } else { @busy_refusal(cook) }
}

fn Game.staying_refusal(self, town: Town) -> Refusal? {
  cook = @working_cook(town) else return :no_cook
  person = @family.cooks[cook].person
  if cook == grandmother { return :grandmother_stays }
  if person.has_stayed_on { return :has_stayed_on }
  if not @has_next_year() or person.last_year != @year { return :not_retiring }

  // An apprentice must still stay longer than the cook, or to the end.
  apprentice = try @apprentice(town)
  turn = min(@last_year_if_kept(town) + 1, last_year)
  if @family.cooks[apprentice].person.last_year < turn { :outstays_apprentice } else { none }
}

fn Game.busy_refusal(self, id: CookId) -> Refusal? {
  if @is_busy(id) { :busy(@family.name(id)) } else { none }
}

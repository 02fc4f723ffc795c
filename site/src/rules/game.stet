// The game: its moves, what they cost, and when they're refused.
import ./family { Cook, CookId, Family, Person, grandmother, grandmothers_last_year }
import ./market { Menus, Trade }
import ./moves { ApplicantNumber, Move, Refusal }
import ./recipe { Recipe }
import ./towns { Town }
import ./valley { Valley, ValleyNumber }

part outlook
part rulebook
part proofs/game
part proofs/outlook

pub const last_year = 30
pub const starting_coins = 200
pub const most_years_added = 3

// One branch's line in the ledger, for one year.
pub data Takings { year: Int, town: Town, cook: CookId, served: Recipe, coins: Int }

pub type Game {
  pub readonly valley: Valley,
  pub readonly family: Family = Family(),
  pub readonly year: Int = 1,
  pub readonly coins: Int = starting_coins,
  pub readonly spent: Int = 0,
  // The part of `spent` that comes out of the fortune, which is all but branches and successors.
  pub readonly deductions: Int = 0,
  pub readonly ledger: List<Takings> = [],
  // Those whose time is taken this year. A hire, an apprenticeship, a visit home, a retraining and
  // a handover each take two people's.
  busy: List<CookId> = [],
}
  claim 1 <= @year <= last_year + 1
  claim @coins >= 0
  claim @coins == starting_coins + @ledger.sum(line => line.coins) - @spent
  claim 0 <= @deductions <= @spent
  claim every id in @busy { id < @family.cooks.size }
  // A town's cooks have the stove in turn, so it never has two, and only the newest can be waiting.
  claim every later, successor in @family.cooks {
    every earlier in 0..later {
      @family.cooks[earlier].person.town != successor.person.town
        or (@has_begun(earlier)
          and min(@family.cooks[earlier].person.last_year, last_year) < successor.person.first_year)
    }
  }
  // An apprentice starts the year after their town's cook ends, and is still there to do so.
  claim every id, _ in @family.cooks { @has_begun(id) or is_next_in_line(@family, id) }
  // Each line of the ledger is for a year that has ended, and names who was at that stove then.
  claim every line in @ledger {
    1 <= line.year < @year
      and line.cook < @family.cooks.size
      and @family.cooks[line.cook].person.town == line.town
      and @family.cooks[line.cook].person.first_year <= line.year
      and @family.cooks[line.cook].person.last_year >= line.year
  }
  claim @ledger.all_distinct(line => (line.year, line.town))
  // These two keep the ledger's sums from overflowing.
  claim @ledger.size <= Town.all.size * (@year - 1)
  claim every line in @ledger { 0 <= line.coins <= market.takings_ceiling }
  // Travelers' memories and the tasting chart both rest on the past staying as it was.
  claim every pub method {
    @ledger.size >= old @ledger.size and @ledger[..old @ledger.size] == old @ledger
  }
  claim every pub method { identical(@valley, old @valley) }

pub fn Game.new(number: ValleyNumber) -> Game {
  claim result.year == 1 and result.coins == starting_coins and result.fortune() == 0
  claim result.ledger.is_empty() and result.busy.is_empty()

  // Grandmother begins alone, and cooks at home until she retires after year 20.
  claim result.family.cooks is [only]
    and only.person.town == :old_well
    and only.person.first_year == 1
    and only.person.last_year == 20

  Game { valley: Valley(number) }
}

pub fn Game.total_takings(self) -> Int { @ledger.sum(line => line.coins) }

// The score. Visits, retraining, apprentices, pensions and bonuses come out of it, so they're
// costly even when the purse is full.
pub fn Game.fortune(self) -> Int { @total_takings() - @deductions }

pub fn Game.is_over(self) -> Bool { @year > last_year }

// The year whose cooks and diners are on show. A game that's over stays as it ended.
pub fn Game.shown_year(self) -> Int { min(@year, last_year) }

pub fn Game.has_next_year(self) -> Bool { @year < last_year }

// Whether a cook is still waiting for their stove.
pub fn Game.is_apprentice(self, id: CookId) -> Bool {
  require id < @family.cooks.size
  claim result == not @has_begun(id)

  @shown_year() < @family.cooks[id].person.first_year
}

pub fn Game.apprentice(self, town: Town) -> CookId? {
  claim if result is some(id) { @waits_in(id, town) }
  claim every id, _ in @family.cooks {
    if @waits_in(id, town) { result == id }
  }

  // Nobody waits at an empty stove.
  claim if result is not none { @working_cook(town) is not none }

  id = try @family.cooks.find_last_where(cook => cook.person.town == town)
  if @is_apprentice(id) { id } else { none }
}

// The last cook to have had a town's stove. They may have retired since, but can still teach.
pub fn Game.latest_cook(self, town: Town) -> CookId? {
  claim if result is some(id) { @is_latest_in(id, town) }
  claim every id, _ in @family.cooks {
    if @is_latest_in(id, town) { result == id }
  }

  now = @shown_year()
  @family.cooks.find_last_where(cook => cook.person.town == town and cook.person.first_year <= now)
}

// The cook at a town's stove, which is none if it has no branch or the branch is shuttered.
pub fn Game.working_cook(self, town: Town) -> CookId? {
  claim if result is some(id) { @cooks_in(id, town) }
  claim every id, _ in @family.cooks {
    if @cooks_in(id, town) { result == id }
  }

  id = try @latest_cook(town)
  if @shown_year() <= @family.cooks[id].person.last_year { id } else { none }
}

// The first year in which today's cook won't be at a town's stove. It's this year if there's no
// cook, and the one after the last if they stay to the end.
pub fn Game.stove_free_from(self, town: Town) -> Int {
  id = @working_cook(town) else return @year
  min(@family.cooks[id].person.last_year, last_year) + 1
}

// How many years a town's cook would add by staying on.
fn Game.years_added(self, town: Town) -> Int {
  min(most_years_added, last_year + 1 - @stove_free_from(town))
}

// The new last year of a town's cook, if they're asked now and stay on.
pub fn Game.last_year_if_kept(self, town: Town) -> Int {
  claim if @agrees_to_stay(town) { result == @stays_through() }

  @year + @years_added(town)
}

pub fn Game.is_shuttered(self, town: Town) -> Bool {
  @latest_cook(town) is not none and @working_cook(town) is none
}

// This counts a branch that's shuttered too.
pub fn Game.branch_count(self) -> Size { Town.all.count(town => @latest_cook(town) is not none) }

pub fn Game.menus(self) -> Menus {
  claim every town: Town { result.get(town) == @menu_in(town) }

  var menus: Menus = Map()
  for at, town in Town.all {
    invariant every other: Town {
      menus.get(other) == if Int(other) < at { @menu_in(other) } else { none }
    }

    if @working_cook(town) is some(id) { menus[town] = @family.cooks[id].recipe() }
  }

  menus
}

// What travelers remember, which is what was served the year before.
pub fn Game.remembered(self) -> Menus {
  claim every line in @ledger {
    if @is_last_years(line) { result.get(line.town) == line.served }
  }

  claim every town, _ in result {
    any line in @ledger { @is_last_years(line) and line.town == town }
  }

  year_before = @shown_year() - 1
  Map.of(@ledger.filter(line => line.year == year_before), line => (line.town, line.served))
}

// What this year's diners in a town would order of a recipe.
pub fn Game.trade(self, town: Town, served: Recipe) -> Trade {
  claim result.coins() == @plates_ordered(town, served)

  proof orders_by_road(self, town, served, @remembered())
  market.trade(@valley, @year, town, served, @remembered())
}

// A new cook learns from the branch's last one, or from one who is a road away.
pub fn Game.local_teachers(self, town: Town) -> List<CookId> {
  claim every id: CookId { result.has(id) == @can_teach_in(id, town) }

  ([town] + town.neighbors()).filter_map(near => @latest_cook(near))
}

pub fn Game.price(self, move: Move) -> Int {
  claim result >= 0
  claim if move == :end_year { result == 0 }
  claim if move is :take_apprentice(_, _, _) { result == 100 }
  claim every id, cook in @family.cooks {
    if move is :hand_over(town) and @cooks_in(id, town) {
      result == 20 * (min(cook.person.last_year, 30) - @year + 1)
    }
  }

  claim if move is :stay_on(town) and @agrees_to_stay(town) {
    result == 30 * (@stays_through() - @year)
  }

  match move {
    :hire(town, _, _) => if @latest_cook(town) is none {
      moves.opening_price(town, @branch_count())
    } else {
      moves.successor_price
    }
    :visit_home(town) => moves.visit_price(town)
    :retrain(_, _) => moves.retraining_price
    :take_apprentice(_, _, _) => moves.apprentice_price
    :hand_over(town) => moves.pension(@stove_free_from(town) - @year)
    :stay_on(town) => moves.bonus(@years_added(town))
    :end_year => 0
  }
}

// Why a move can't be made, or none if it can.
pub fn Game.refusal(self, move: Move) -> Refusal? {
  claim (result is none) == @allows(move)

  if @is_over() { return :game_over }
  objection = match move {
    :hire(town, _, teacher) => @hiring_refusal(town, teacher)
    :visit_home(_) if @year > grandmothers_last_year => some(Refusal.grandmother_retired)
    :visit_home(town) => @lesson_refusal(town, grandmother)
    :retrain(town, teacher) if @traveling_teachers().has(teacher) => @lesson_refusal(town, teacher)
    :retrain(_, _) => some(Refusal.out_of_reach)
    :take_apprentice(town, applicant, teacher) => @apprentice_refusal(town, applicant, teacher)
    :hand_over(town) => @handover_refusal(town)
    :stay_on(town) => @staying_refusal(town)
    :end_year => none
  }

  if objection is none and @price(move) > @coins {
    :too_poor(@price(move) - @coins)
  } else {
    objection
  }
}

pub fn Game.can_hire(self, town: Town) -> Bool {
  @local_teachers(town).any(teacher => @refusal(:hire(town, 0, teacher)) is none)
}

// Whether a move is allowed, or only waits on money or on somebody's time.
pub fn Game.is_conceivable(self, move: Move) -> Bool {
  @refusal(move) is none | some(:busy(_)) | some(:too_poor(_))
}

// Whether a town has room for an apprentice, even if none of this year's applicants would do.
pub fn Game.wants_apprentice(self, town: Town) -> Bool {
  @has_next_year() and @working_cook(town) is not none and @apprentice(town) is none
}

// Whether a town's cook would agree to stay on, even if the purse or an apprentice is in the way.
pub fn Game.would_stay_on(self, town: Town) -> Bool {
  claim result == @agrees_to_stay(town)

  @refusal(:stay_on(town)) is none | some(:too_poor(_)) | some(:outstays_apprentice)
}

// Whether a town's cook is in their last year, with nobody to follow them and a year still to come.
pub fn Game.is_about_to_shut(self, town: Town) -> Bool {
  claim result
    == (@year <= 29
      and (any id, cook in @family.cooks { @cooks_in(id, town) and cook.person.last_year == @year })
      and every id, _ in @family.cooks { not @waits_in(id, town) })

  @wants_apprentice(town) and @stove_free_from(town) == @year + 1
}

pub fn Game.retrainings(self, town: Town) -> List<Move> {
  @traveling_teachers().map(id => Move.retrain(town, id)).filter(move => @is_conceivable(move))
}

// Anyone at a stove will travel to retrain another cook, apart from Grandmother.
pub fn Game.traveling_teachers(self) -> List<CookId> {
  claim every id: CookId { result.has(id) == (id != grandmother and @is_working(id)) }

  Town.all.filter_map(town => @working_cook(town)).filter(id => id != grandmother)
}

fn Game.hiring_refusal(self, town: Town, teacher: CookId) -> Refusal? {
  if @working_cook(town) is not none { return :stove_taken }
  @teacher_refusal(town, teacher)
}

fn Game.apprentice_refusal(
  self,
  town: Town,
  applicant: ApplicantNumber,
  teacher: CookId,
) -> Refusal? {
  if @working_cook(town) is none { return :no_cook }
  if not @has_next_year() { return :too_late }
  person = @applicants(town)[applicant]
  if person.last_year < min(person.first_year, last_year) { return :leaves_too_soon }
  if @apprentice(town) is not none { return :has_apprentice }
  @teacher_refusal(town, teacher)
}

fn Game.teacher_refusal(self, town: Town, teacher: CookId) -> Refusal? {
  if not @local_teachers(town).has(teacher) { return :out_of_reach }
  @busy_refusal(teacher)
}

fn Game.lesson_refusal(self, town: Town, teacher: CookId) -> Refusal? {
  pupil = @working_cook(town) else return :no_cook
  if pupil == grandmother { return :grandmother_stays }
  if @family.descends_from(teacher, pupil) { return :own_descendant }
  if @is_busy(pupil) { @busy_refusal(pupil) } else { @busy_refusal(teacher) }
}

fn Game.handover_refusal(self, town: Town) -> Refusal? {
  cook = @working_cook(town) else return :no_cook
  apprentice = @apprentice(town) else return :no_apprentice
  if cook == grandmother { return :grandmother_stays }
  if @is_busy(apprentice) { @busy_refusal(apprentice) } else { @busy_refusal(cook) }
}

fn Game.staying_refusal(self, town: Town) -> Refusal? {
  cook = @working_cook(town) else return :no_cook
  person = @family.cooks[cook].person
  if cook == grandmother { return :grandmother_stays }
  if person.has_stayed_on { return :has_stayed_on }
  if not @has_next_year() or person.last_year != @year { return :not_retiring }

  // An apprentice must still stay longer than the cook, or to the end.
  apprentice = try @apprentice(town)
  turn = min(@last_year_if_kept(town) + 1, last_year)
  if @family.cooks[apprentice].person.last_year < turn { :outstays_apprentice } else { none }
}

pub fn Game.is_busy(self, id: CookId) -> Bool { @busy.has(id) }

fn Game.busy_refusal(self, id: CookId) -> Refusal? {
  if @is_busy(id) { :busy(@family.name(id)) } else { none }
}

// This is the only way for another module to change a game.
pub fn Game.play(edit self, move: Move) {
  // The only recursion follows a line of teachers.
  claim never panics except ["deep recursion"]
  claim terminates

  claim fails == (old @refusal(move) is not none)
  claim if fails { identical(self, old self) }
  claim if succeeds { @spent == old @spent + old @price(move) }

  // The fortune gains the year's takings and loses the price of anything but a hire.
  claim if succeeds {
    @fortune() - old @fortune() == match move {
      :hire(_, _, _) => 0
      :visit_home(_) | :retrain(_, _) | :take_apprentice(_, _, _) | :hand_over(_) | :stay_on(_) =>
        -(old @price(move))
      :end_year => (old @takings()).sum(line => line.coins)
    }
  }

  // However badly things go, a player can end the year, and is no poorer for it.
  claim if move == :end_year and not old @is_over() {
    succeeds and @year == old @year + 1 and @coins >= old @coins
  }

  // Nobody leaves the family, and nobody's hands change. Only a handover or staying on changes
  // anyone's years.
  claim @family.cooks.size >= old @family.cooks.size
  claim every id, before in old @family.cooks {
    @family.cooks[id].person == if succeeds { old @person_after(id, move) } else { before.person }
  }

  // Nobody stays on twice: a stay only grows for someone who hasn't yet, and that's never
  // forgotten.
  claim every id, before in old @family.cooks {
    if before.person.has_stayed_on { @family.cooks[id].person.has_stayed_on }
  }

  claim every id, before in old @family.cooks {
    if @family.cooks[id].person.last_year > before.person.last_year {
      id != grandmother
        and not before.person.has_stayed_on
        and @family.cooks[id].person.has_stayed_on
    }
  }

  // A hire or an apprenticeship adds the applicant who was chosen, and no other move adds anyone.
  claim if succeeds and move is :hire(town, applicant, _) | :take_apprentice(town, applicant, _) {
    @family.cooks.size == old @family.cooks.size + 1
      and @family.cooks[old @family.cooks.size].person == (old self).applicants(town)[applicant]
  } else {
    @family.cooks.size == old @family.cooks.size
  }

  // A new apprentice waits, and leaves everyone at the stove that they had.
  claim if succeeds and move is :take_apprentice(town, _, _) {
    @waits_in(old @family.cooks.size, town)
      and every id, _ in old @family.cooks { @is_working(id) == old @is_working(id) }
  }

  // Keeping one cook costs nobody else their stove.
  claim if succeeds and move is :stay_on(_) {
    every id, _ in @family.cooks { @is_working(id) == old @is_working(id) }
  }

  // Only the pupil of a lesson gets another recipe or another teacher.
  claim every id, before in old @family.cooks {
    old @pupil_of(move) == id
      or (@family.cooks[id].recipe() == before.recipe()
        and @family.cooks[id].teacher == before.teacher)
  }

  // That pupil, or a new cook, makes their teacher's recipe with their own hands.
  claim every id, cook in @family.cooks {
    if succeeds and (old @pupil_of(move) == id or id >= old @family.cooks.size) {
      cook.teacher == move.teacher()
        and cook.teacher is some(teacher)
        and cook.recipe() == cook.person.hands.reproduce(@family.cooks[teacher].recipe())
    }
  }

  // A move leaves the family just as its card supposed, and the year's end pays what was due.
  claim if succeeds and move != :end_year {
    old @supposing(move) is some(supposed) and identical(supposed.family, @family)
  }

  claim if succeeds and move == :end_year {
    identical(@family, old @family) and @coins == old @coins + old @due()
  }

  // Nobody is at two lessons in a year: a lesson needs both its people free, and leaves them busy
  // until the year ends. It takes nobody else's time.
  claim every id: CookId {
    if succeeds and old @attends(id, move) { not old @busy.has(id) }
  }

  claim every id: CookId {
    if succeeds {
      @busy.has(id) == (move != :end_year and (old @busy.has(id) or old @attends(id, move)))
    }
  }

  // Only the year's end moves time on or writes in the ledger, and it writes that year's takings.
  claim if move != :end_year { @year == old @year and @ledger == old @ledger }
  claim if move == :end_year and succeeds { @ledger == old @ledger + old @takings() }

  if @refusal(move) is some(refusal) { fail refusal }
  price = @price(move)
  proof sum_bounds(@ledger, line => line.coins, 0, market.takings_ceiling)
  @coins -= price
  @spent += price
  if move is not :hire(_, _, _) { @deductions += price }
  @carry_out(move)
}

// All of a move apart from paying for it.
fn Game.carry_out(edit self, move: Move) {
  proved require @refusal(move) is none | some(:too_poor(_))
  claim @family.cooks.size >= old @family.cooks.size
  claim every id, _ in old @family.cooks { @family.cooks[id].person == old @person_after(id, move) }

  match move {
    :hire(town, applicant, teacher) | :take_apprentice(town, applicant, teacher) =>
      @add_cook(town, applicant, teacher)
    :visit_home(town) => @give_lesson(town, grandmother)
    :retrain(town, teacher) => @give_lesson(town, teacher)
    :hand_over(town) => @hand_over(town)
    :stay_on(town) => @stay_on(town)
    :end_year => @end_year()
  }
}

// A hire has the stove at once, and an apprentice waits, as the applicant's first year says.
fn Game.add_cook(edit self, town: Town, applicant: ApplicantNumber, teacher: CookId) {
  proved require not @is_over()
  proved require @hiring_refusal(town, teacher) is none
    or @apprentice_refusal(town, applicant, teacher) is none

  pupil = @family.cooks.size
  @family.add_cook(@applicants(town)[applicant], teacher)
  @busy += [teacher, pupil]
}

// This year's applicants for a town's stove, as they'd be entered in the family.
pub fn Game.applicants(self, town: Town) -> List<Person> {
  claim result.size == valley.applicants_per_town
  claim every person in result {
    person.town == town
      and person.first_year == @stove_free_from(town)
      and 9 <= person.last_year - @year + 1 <= 16
      and not person.has_stayed_on
  }

  @valley.applicants(@year, town).map(it => Person {
    name: @family.unused_name(it.name),
    hands: it.hands,
    town,
    first_year: @stove_free_from(town),
    last_year: @year + it.years - 1,
  })
}

fn Game.give_lesson(edit self, town: Town, teacher: CookId) {
  require teacher < @family.cooks.size
  proved require @lesson_refusal(town, teacher) is none

  pupil = @working_cook(town) else panic("a lesson with no pupil is refused")
  @busy += [teacher, pupil]
  @family.reteach(pupil, teacher)
}

fn Game.hand_over(edit self, town: Town) {
  proved require not @is_over() and @handover_refusal(town) is none
  claim @family.cooks.size == old @family.cooks.size
  claim every id, before in old @family.cooks {
    @family.cooks[id] == Cook { ..before, person: old @person_after(id, :hand_over(town)) }
  }

  claim every id: CookId {
    @busy.has(id) == (old @busy.has(id) or old @attends(id, :hand_over(town)))
  }

  cook = @working_cook(town) else panic("a handover with no cook is refused")
  apprentice = @apprentice(town) else panic("a handover with no apprentice is refused")
  @busy += [cook, apprentice]
  @family.hand_over(cook, apprentice, @year)
}

fn Game.stay_on(edit self, town: Town) {
  proved require not @is_over() and @staying_refusal(town) is none
  claim @family.cooks.size == old @family.cooks.size
  claim every id, before in old @family.cooks {
    @family.cooks[id] == Cook { ..before, person: old @person_after(id, :stay_on(town)) }
  }

  cook = @working_cook(town) else panic("staying on with no cook is refused")
  @family.stay_on(cook, @apprentice(town), @last_year_if_kept(town))
}

// What each open branch will take if the year ends now.
pub fn Game.takings(self) -> List<Takings> {
  // Everyone who is at a stove has one line, and nobody else has any.
  claim every line in result { line.year == @year and @cooks_in(line.cook, line.town) }
  claim every id, _ in @family.cooks {
    if @is_working(id) {
      any line in result { line.cook == id }
    }
  }

  claim result.all_distinct(line => line.town) and result.size <= Town.all.size

  claim every line in result { 0 <= line.coins <= market.takings_ceiling }
  claim every line in result { line.coins == @plates_ordered(line.town, line.served) }
  claim every line in result { line.served == @family.cooks[line.cook].recipe() }

  var lines = List<Takings>()
  for at, town in Town.all {
    // The cooks of the towns so far have their lines.
    invariant every id, member in @family.cooks {
      if @is_working(id) and Int(member.person.town) < at {
        any line in lines { line.cook == id }
      }
    }

    cook = @working_cook(town) else continue
    served = @family.cooks[cook].recipe()
    lines.push(Takings { year: @year, town, cook, served, coins: @trade(town, served).coins() })
  }

  lines
}

// What the whole chain will take if the year ends now.
pub fn Game.due(self) -> Int { @takings().sum(line => line.coins) }

fn Game.end_year(edit self) {
  require not @is_over()

  lines = @takings()
  proof sum_bounds(lines, line => line.coins, 0, market.takings_ceiling)
  proof sum_bounds(@ledger, line => line.coins, 0, market.takings_ceiling)
  @coins += lines.sum(line => line.coins)
  @ledger += lines
  @busy.clear()
  @year += 1
}

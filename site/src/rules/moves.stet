// What a player can do, what it costs, and the reasons for a refusal.
import ./family { CookId }
import ./towns { Town }
import ./valley { applicants_per_town }

pub type ApplicantNumber = Int where 0 <= it < applicants_per_town

// Hiring opens a branch if the town has none, and otherwise replaces a cook who has retired.
pub type Move =
  | hire(town: Town, applicant: ApplicantNumber, teacher: CookId)
  | visit_home(town: Town)
  | retrain(town: Town, teacher: CookId)
  | take_apprentice(town: Town, applicant: ApplicantNumber, teacher: CookId)
  | hand_over(town: Town)
  | stay_on(town: Town)
  | end_year

pub fn Move.teacher(self) -> CookId? {
  match self {
    :hire(_, _, teacher) | :retrain(_, teacher) | :take_apprentice(_, _, teacher) => teacher
    :visit_home(_) => family.grandmother
    :hand_over(_) | :stay_on(_) | :end_year => none
  }
}

pub const successor_price = 60
pub const retraining_price = 200
pub const apprentice_price = 100

// Landlords ask more of a larger chain.
pub fn opening_price(town: Town, branches: Size) -> Int { 22 * town.households * branches }

pub fn visit_price(town: Town) -> Int { 30 * town.roads_from_home }

pub fn pension(years_left: Int) -> Int { 20 * years_left }

pub fn bonus(years_added: Int) -> Int { 30 * years_added }

pub type Refusal =
  | game_over
  | no_cook
  | stove_taken
  | grandmother_stays
  | grandmother_retired
  | out_of_reach
  | own_descendant
  | too_late
  | has_apprentice
  | no_apprentice
  | leaves_too_soon
  | not_retiring
  | has_stayed_on
  | outstays_apprentice
  | busy(name: Text)
  | too_poor(shortfall: Int)

pub fn Refusal.message(self, has_next_year: Bool) -> Text {
  match self {
    :game_over => "The thirty years are over."
    :no_cook => "Nobody is cooking there."
    :stove_taken => "That branch already has a cook."
    :grandmother_stays => "Grandmother won't hear of it."
    :grandmother_retired => "Grandmother no longer takes visitors."
    :out_of_reach => "That teacher is too far away."
    :own_descendant => "Nobody can learn from their own descendant."
    :too_late => "It's too late to take an apprentice."
    :has_apprentice => "That branch already has an apprentice."
    :no_apprentice => "That branch has no apprentice."
    :leaves_too_soon => "They would leave too soon."
    :not_retiring => "That cook isn't about to retire."
    :has_stayed_on => "That cook has already stayed on once."
    :outstays_apprentice => "Their apprentice would leave before having the stove."
    :busy(name) if has_next_year => "{name} is busy until next year."
    :busy(name) => "{name} is busy for the rest of the year."
    :too_poor(shortfall) => "You need {shortfall.with_noun("more coin", "more coins")}."
  }
}

// The family tree of cooks: who learned from whom, and what they were shown.
import ./recipe { Hands, Recipe, original }
import ./towns { Town, home }

part proofs/family

// A cook's position in the family, in the order of hiring. Nobody is ever removed.
pub type CookId = Size

pub const grandmother: CookId = 0
pub const grandmothers_last_year = 20

// What's settled on the day that a cook joins. The years are their first and last at the stove, so
// an apprentice is someone whose first year is still to come. Only a handover or a cook's staying
// on changes them.
pub data Person {
  name: Text,
  hands: Hands,
  town: Town,
  first_year: Int,
  last_year: Int,
  has_stayed_on: Bool = false,
}

pub data Cook {
  person: Person,
  teacher: CookId?,
  // How many lessons lie between this cook and Grandmother.
  generation: Int,
  // What the teacher was making on the day of the lesson.
  shown: Recipe,
}

// A recipe is never stored, so there's no way to set one but to teach it.
pub fn Cook.recipe(self) -> Recipe { @person.hands.reproduce(@shown) }

pub type Family { pub readonly cooks: List<Cook> }
  claim @cooks.size >= 1
  claim @cooks[grandmother].teacher is none and @cooks[grandmother].generation == 0
  claim @cooks[grandmother].recipe() == original
  // Everyone else has one teacher, who is a generation nearer to her. So no line is a circle.
  claim every id in 1..@cooks.size {
    @cooks[id].teacher is some(teacher)
      and teacher < @cooks.size
      and @cooks[id].generation == @cooks[teacher].generation + 1
  }
  claim every id in 0..@cooks.size { @cooks[id].generation >= 0 }

pub fn Family.new() -> Family {
  person = Person {
    name: "Grandmother",
    hands: Hands {},
    town: home,
    first_year: 1,
    last_year: grandmothers_last_year,
  }

  Family { cooks: [Cook { person, teacher: none, generation: 0, shown: original }] }
}

pub fn Family.name(self, id: CookId) -> Text { @cooks[id].person.name }

const numerals: List<Text> = ["", " II", " III", " IV", " V", " VI"]

// A second Mei is known as Mei II.
pub fn Family.unused_name(self, name: Str) -> Text {
  namesakes = @cooks.count(cook => cook.person.name.cut(' ').0 == name)
  if numerals.get(namesakes) is some(numeral) { name + numeral } else { "{name} {namesakes + 1}" }
}

// The cook, their teacher, their teacher's teacher, and so on back to Grandmother.
pub fn Family.line(self, id: CookId) -> List<CookId> {
  require id < @cooks.size
  decreases @cooks[id].generation
  claim terminates
  claim result.size == @cooks[id].generation + 1
  claim result[0] == id and result[result.size - 1] == grandmother
  claim every member in result { member < @cooks.size }
  claim every at in 1..result.size { @cooks[result[at - 1]].teacher == result[at] }
  claim every elder, _ in @cooks { result.has(elder) == @descends_from(id, elder) }

  teacher = @cooks[id].teacher else return [id]
  [id] + @line(teacher)
}

// Whether `elder` is in this cook's line, which includes the cook.
pub fn Family.descends_from(self, id: CookId, elder: CookId) -> Bool {
  require id < @cooks.size and elder < @cooks.size
  decreases @cooks[id].generation
  claim terminates
  claim if result { @cooks[id].generation >= @cooks[elder].generation }
  claim if elder == grandmother { result }

  if id == elder { return true }
  teacher = @cooks[id].teacher else return false
  @descends_from(teacher, elder)
}

pub fn Family.add_cook(edit self, person: Person, teacher: CookId) {
  require teacher < @cooks.size
  claim @cooks == old @cooks + [old @taught(person, teacher)]

  @cooks.push(@taught(person, teacher))
}

fn Family.taught(self, person: Person, teacher: CookId) -> Cook {
  elder = @cooks[teacher]
  proof generation_is_below_size(self, teacher)
  Cook { person, teacher, generation: elder.generation + 1, shown: elder.recipe() }
}

// Gives a cook a new teacher. Their own pupils stay theirs, and go on making what they were shown.
pub fn Family.reteach(edit self, pupil: CookId, teacher: CookId) {
  require pupil < @cooks.size and teacher < @cooks.size
  proved require not @descends_from(teacher, pupil)
  claim @cooks.size == old @cooks.size
  claim @cooks[pupil].teacher == teacher and @cooks[pupil].shown == old @cooks[teacher].recipe()
  claim every id, before in old @cooks {
    @cooks[id].person == before.person
      and (id == pupil or @cooks[id].teacher == before.teacher and @cooks[id].shown == before.shown)
  }

  @cooks = List.filled_by(@cooks.size, id => @after_lesson(id, pupil, teacher))
}

// Retires a cook before `year`, and gives their stove to an apprentice from that year.
pub fn Family.hand_over(edit self, cook: CookId, apprentice: CookId, year: Int) {
  require cook < @cooks.size and apprentice < @cooks.size and year >= 1

  @cooks[cook].person.last_year = year - 1
  @cooks[apprentice].person.first_year = year
}

// Keeps a cook at the stove through `year`. If they have an apprentice, that one's turn comes next.
pub fn Family.stay_on(edit self, cook: CookId, apprentice: CookId?, year: Int) {
  require cook < @cooks.size and year < Int.max_value()
  require if apprentice is some(id) { id < @cooks.size } else { true }

  @cooks[cook].person.last_year = year
  @cooks[cook].person.has_stayed_on = true
  if apprentice is some(id) { @cooks[id].person.first_year = year + 1 }
}

fn Family.after_lesson(self, id: CookId, pupil: CookId, teacher: CookId) -> Cook {
  require teacher < @cooks.size

  cook = @cooks[id]
  if id == pupil { return @taught(cook.person, teacher) }
  if not @descends_from(id, pupil) { return cook }
  proof generation_is_below_size(self, id)
  proof generation_is_below_size(self, teacher)
  below_pupil = cook.generation - @cooks[pupil].generation
  Cook { ..cook, generation: @cooks[teacher].generation + 1 + below_pupil }
}

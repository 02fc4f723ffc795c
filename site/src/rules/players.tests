// Simple players, for tests that need a whole game. fingerprints.tests has recorded some of their
// games, so the order of the moves here and each draw of the dice have to stay as they are.
import random
import ./forecast { forecast }
import ./game { Game, last_year }
import ./moves { Move }
import ./towns { Town }
import ./valley { ValleyNumber }

pub type Player =
  | idle
  // Fills each empty stove with whoever comes first.
  | hasty
  // Hires whoever will stray least.
  | purist
  // Makes the move that pays back soonest.
  | shrewd
  // Draws hires, visits home and retrainings, the same ones for a valley each time.
  | random
  // Draws apprentices and handovers too.
  | random_with_apprentices
  // Draws all of those, and asks cooks to stay on.
  | random_with_stays
  // Plays shrewdly to fill the purse, and then gathers this many cooks as fast as it may.
  | crowding(cooks: Int)

// Plays until `year` begins, and returns the game and the moves that led to it.
pub fn Player.play(self, valley: ValleyNumber, year: Int = 31) -> (Game, List<Move>) {
  var game = Game(valley), made = List<Move>(), dice = random.new(valley)
  while game.year < year {
    move = @choose(game, edit dice) else Move.end_year
    game.play(move) catch refusal { panic("{refusal.message(game.has_next_year())}") }
    made.push(move)
  }

  (game, made)
}

// This is none if the player would end the year.
fn Player.choose(self, game: Game, edit dice: random.Rng) -> Move? {
  match self {
    :idle => none
    :hasty => vacancies(game).first()
    :purist => vacancies(game).min_by(move => forecast(game, move)?.recipe.drift() else 0)
    :shrewd => allowed_hires_and_lessons(game)
      .filter(move => payback(game, move) > 100)
      .max_by(move => payback(game, move))
    :random => if dice.chance(0.55) { dice.choice(allowed_hires_and_lessons(game)) } else { none }
    :random_with_apprentices => draw(game, edit dice, stay_faces: 0, end_faces: 3)
    :random_with_stays => draw(game, edit dice, stay_faces: 4, end_faces: 1)
    :crowding(_) if game.year < 17 => Player.shrewd.choose(game, edit dice)
    :crowding(cooks) if game.family.cooks.size < cooks => (
      vacancies(game) + allowed_apprenticeships(game) + allowed_handovers(game)
    ).max_by(move => forecast(game, move)?.gain() else 0)
    :crowding(_) => none
  }
}

// Rolls a die for the kind of move, and draws one of that kind. The die has seven faces, and these
// further ones for staying on and for ending the year.
fn draw(game: Game, edit dice: random.Rng, stay_faces: Int, end_faces: Int) -> Move? {
  choices = match dice.below(7 + stay_faces + end_faces) {
    0..=3 => allowed_hires_and_lessons(game)
    4..=5 => allowed_apprenticeships(game)
    6 => allowed_handovers(game)
    face if face < 7 + stay_faces => allowed_stays(game)
    else => []
  }

  dice.choice(choices)
}

fn allowed(game: Game, candidates: [Move]) -> List<Move> {
  candidates.filter(move => game.refusal(move) is none)
}

// The lessons are visits home and retrainings.
pub fn allowed_hires_and_lessons(game: Game) -> List<Move> {
  var candidates = List<Move>()
  for town in Town.all {
    for teacher in game.local_teachers(town) {
      for applicant in 0..3 { candidates.push(:hire(town, applicant, teacher)) }
    }

    candidates.push(:visit_home(town))
    for teacher in game.traveling_teachers() { candidates.push(:retrain(town, teacher)) }
  }

  allowed(game, candidates)
}

fn allowed_apprenticeships(game: Game) -> List<Move> {
  var candidates = List<Move>()
  for town in Town.all {
    for teacher in game.local_teachers(town) {
      for applicant in 0..3 { candidates.push(:take_apprentice(town, applicant, teacher)) }
    }
  }

  allowed(game, candidates)
}

fn allowed_handovers(game: Game) -> List<Move> {
  allowed(game, Town.all.map(town => Move.hand_over(town)))
}

fn allowed_stays(game: Game) -> List<Move> {
  allowed(game, Town.all.map(town => Move.stay_on(town)))
}

fn vacancies(game: Game) -> List<Move> {
  if game.year > 26 { return [] }
  allowed_hires_and_lessons(game)
    .filter(move => move is :hire(town, _, _) and game.working_cook(town) is none)
}

// What a move earns back in the next fifteen years, as a percentage of its price.
fn payback(game: Game, move: Move) -> Int {
  years = min(15, last_year + 1 - game.year)
  (forecast(game, move)?.gain() else 0) * years * 100 / game.price(move)
}

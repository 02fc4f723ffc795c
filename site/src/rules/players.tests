// Simple players, for tests that need a whole game.
import random
import ./forecast { forecast }
import ./game { Game, last_year }
import ./moves { Move }
import ./towns { Town }
import ./valley { ValleyNumber }

// A hasty player fills each empty stove with whoever comes first. A purist hires whoever will stray
// least. A shrewd one makes the move that pays back soonest.
pub type Player = idle | hasty | purist | shrewd

pub fn allowed_lessons(game: Game) -> List<Move> {
  var candidates = List<Move>()
  for town in Town.all {
    for teacher in game.local_teachers(town) {
      for applicant in 0..3 { candidates.push(:hire(town, applicant, teacher)) }
    }

    candidates.push(:visit_home(town))
    for teacher in game.traveling_teachers() { candidates.push(:retrain(town, teacher)) }
  }

  candidates.filter(move => game.refusal(move) is none)
}

// These are apart from the lessons, since the games in fingerprints.tests are drawn from those.
fn allowed_apprenticeships(game: Game) -> List<Move> {
  var candidates = List<Move>()
  for town in Town.all {
    for teacher in game.local_teachers(town) {
      for applicant in 0..3 { candidates.push(:take_apprentice(town, applicant, teacher)) }
    }
  }

  candidates.filter(move => game.refusal(move) is none)
}

fn allowed_handovers(game: Game) -> List<Move> {
  Town.all.map(town => Move.hand_over(town)).filter(move => game.refusal(move) is none)
}

fn allowed_stays(game: Game) -> List<Move> {
  Town.all.map(town => Move.stay_on(town)).filter(move => game.refusal(move) is none)
}

fn vacancies(game: Game) -> List<Move> {
  if game.year > 26 { return [] }
  allowed_lessons(game)
    .filter(move => move is :hire(town, _, _) and game.working_cook(town) is none)
}

// What a move earns back in the next fifteen years, as a percentage of its price.
fn payback(game: Game, move: Move) -> Int {
  years = min(15, last_year + 1 - game.year)
  (forecast(game, move)?.gain() else 0) * years * 100 / game.price(move)
}

fn Player.choose(self, game: Game) -> Move? {
  match self {
    :idle => none
    :hasty => vacancies(game).first()
    :purist => vacancies(game).min_by(move => forecast(game, move)?.recipe.drift() else 0)
    :shrewd => allowed_lessons(game)
      .filter(move => payback(game, move) > 100)
      .max_by(move => payback(game, move))
  }
}

// Plays until `year` begins, and returns the game and the moves that led to it.
pub fn Player.play(self, valley: ValleyNumber, year: Int = 31) -> (Game, List<Move>) {
  var game = Game(valley), made = List<Move>()
  while game.year < year {
    move = @choose(game) else Move.end_year
    game.play(move) catch refusal { panic("{refusal.message(game.has_next_year())}") }
    made.push(move)
  }

  (game, made)
}

// A whole game of allowed moves that are drawn at random, the same ones for a valley each time.
pub fn play_at_random(valley: ValleyNumber) -> (Game, List<Move>) {
  var game = Game(valley), made = List<Move>(), rng = random.new(valley)
  while not game.is_over() {
    lesson = if rng.chance(0.55) { rng.choice(allowed_lessons(game)) } else { none }
    move = lesson else Move.end_year
    game.play(move) catch refusal { panic("{refusal.message(game.has_next_year())}") }
    made.push(move)
  }

  (game, made)
}

// The same, with apprentices and handovers among the moves.
pub fn play_with_apprentices(valley: ValleyNumber) -> (Game, List<Move>) {
  var game = Game(valley), made = List<Move>(), rng = random.new(valley)
  while not game.is_over() {
    choices = match rng.below(10) {
      0..=3 => allowed_lessons(game)
      4..=5 => allowed_apprenticeships(game)
      6 => allowed_handovers(game)
      else => []
    }

    move = rng.choice(choices) else Move.end_year
    game.play(move) catch refusal { panic("{refusal.message(game.has_next_year())}") }
    made.push(move)
  }

  (game, made)
}

// The same again, with cooks who are asked to stay on.
pub fn play_with_stays(valley: ValleyNumber) -> (Game, List<Move>) {
  var game = Game(valley), made = List<Move>(), rng = random.new(valley)
  while not game.is_over() {
    choices = match rng.below(12) {
      0..=3 => allowed_lessons(game)
      4..=5 => allowed_apprenticeships(game)
      6 => allowed_handovers(game)
      7..=10 => allowed_stays(game)
      else => []
    }

    move = rng.choice(choices) else Move.end_year
    game.play(move) catch refusal { panic("{refusal.message(game.has_next_year())}") }
    made.push(move)
  }

  (game, made)
}

// A whole game that gathers this many cooks if it can. It's played shrewdly to fill the purse, and
// then takes apprentices and hands over stoves as fast as it may.
pub fn play_for_a_crowd(valley: ValleyNumber, cooks: Int) -> (Game, List<Move>) {
  var (game, made) = Player.shrewd.play(valley, year: 17)
  while not game.is_over() {
    choices = if game.family.cooks.size < cooks {
      vacancies(game) + allowed_apprenticeships(game) + allowed_handovers(game)
    } else {
      []
    }

    move = choices.max_by(it => forecast(game, it)?.gain() else 0) else Move.end_year
    game.play(move) catch refusal { panic("{refusal.message(game.has_next_year())}") }
    made.push(move)
  }

  (game, made)
}

// The games that the tests of the rules and of the page start from.
import json
import ./diary { Diary }
import ./game { Game }
import ./moves { Move }

// Leads to year 4 in the first valley. The page tests' figures were worked out by hand from the
// households' tastes and these recipes, as flour, pork, ginger and chili.
//
//   Cook         Town       Hands            Recipe           Takings in years 1 to 4
//   Grandmother  Old Well   100 100 100 100  100 100 100 100  100 118 118 118
//   Dai          Plum Ford  100 100 112 102  100 100 112 102   91 111 111 125
//   Min          Bell Hill  123  97 100  99  123  97 112 101    -   -  88  88
pub const three_branches: List<Move> = [
  :hire(:plum_ford, 1, 0), :end_year, :end_year, :hire(:bell_hill, 2, 1), :end_year,
]

// Leads to year 5. Ming's dumplings were faithful for four years, until a retraining just now.
//
//   Cook         Town       Served           Takings in years 1 to 4
//   Grandmother  Old Well   100 100 100 100  100 118 118 134
//   Ming         Plum Ford   98  98  90 100   43  56  56  56
//   Peng         Tea Steps   98  99  76 101    -   -  90  90
pub const ming_strays: List<Move> = [
  :hire(:plum_ford, 0, 0), :end_year, :end_year, :hire(:tea_steps, 0, 0), :end_year, :end_year,
  :retrain(:plum_ford, 2),
]

pub fn years(count: Size) -> List<Move> { List.filled(count, Move.end_year) }

const finished_game: [u8] = embed "finished_game.json"

// A whole game, as the first version of the page saved it.
pub fn recorded_diary() -> Diary { json.decode<Diary>(finished_game) }

// The recorded game's moves, until this year begins.
pub fn recorded_until(year: Int) -> List<Move> {
  var made = List<Move>()
  for move in recorded_diary().moves {
    if made.count(it => it == :end_year) == year - 1 { break }
    made.push(move)
  }

  made
}

// The recorded game, as it stands when this year begins.
pub fn recorded(year: Int) -> Game { Diary { moves: recorded_until(year) }.replay() }

// Only ends the years, until this one begins.
pub fn wait_until(edit game: Game, year: Int) {
  while game.year < year { game.play(:end_year) }
}

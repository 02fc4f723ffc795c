import ./players { Player }
import ./sample_games { recorded_diary, recorded_until, years }

test "a whole game comes back from its saved text" {
  (game, moves) = Player.shrewd.play(3)
  diary = read(json.encode(Diary { valley: 3, moves })) else panic("it should be readable")
  expect diary.replay() == game
}

// These figures were recorded, and not worked out. If a change to prices, roads or how valleys are
// dealt fails here, it also changes or loses the games that people have saved.
test "a game that was saved by the first version still ends as it did" {
  game = recorded_diary().replay()
  expect (game.year, game.fortune(), game.coins) == (31, 48_402, 34_782)
}

test "an apprenticeship and a handover keep the words that they're saved in" {
  text = `{"moves": [{"hire": ["plum_ford", 0, 0]}, "end_year", "end_year", "end_year", {"take_apprentice": ["plum_ford", 1, 0]}, "end_year", {"hand_over": "plum_ford"}]}`
  expect read(text)?.replay().working_cook(:plum_ford) == 2
}

test "staying on keeps the word that it's saved in, and no save has anyone stay on twice" {
  asked = recorded_until(24) + [Move.stay_on(:lantern_city)]
  text = json.encode(Diary { moves: asked })
  expect text.contains(`{"stay_on":"lantern_city"}`) and read(text)?.moves == asked
  expect read(json.encode(Diary { moves: asked + years(each(0, 3)) + [:stay_on(:lantern_city)] }))
    is none
}

test "saved text that breaks the rules isn't read" {
  expect read(json.encode(Diary { moves: [:hire(:heron_port, 0, 0)] })) is none
  expect read(`{"valley": 0}`) is none
  expect read(`{"moves": [{"hire": ["plum_ford", 3, 0]}]}`) is none
  expect read(`{"moves": [{"hire": ["plum_ford", 0, -1]}]}`) is none
  expect read(`{"moves": [{"hire": ["plum_ford", 2, 0]}]}`) is not none
  expect read(json.encode(Diary { moves: List.filled(31, Move.end_year) })) is none
  expect read("dumplings") is none
}

test "a refused move isn't written down" {
  var diary = Diary {}
  expect diary.add(:visit_home(:pine_fort)) fails moves.Refusal.no_cook
  expect diary.moves.is_empty()
}

test "undo stops at the start of the year" {
  var diary = Diary { moves: [:end_year, :hire(:plum_ford, 0, 0)] }
  diary.undo()
  diary.undo()
  expect diary.moves == [:end_year]
}

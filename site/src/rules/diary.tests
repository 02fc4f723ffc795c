import ./players { Player }

test "a whole game comes back from its saved text" {
  (game, moves) = Player.shrewd.play(3)
  diary = read(json.encode(Diary { valley: 3, moves })) else panic("it should be readable")
  expect diary.replay() == game
}

test "saved text that breaks the rules isn't read" {
  expect read(json.encode(Diary { moves: [:hire(:heron_port, 0, 0)] })) is none
  expect read(`{"valley": 0}`) is none
  expect read("dumplings") is none
}

test "a refused move isn't written down" {
  var diary = Diary {}
  expect diary.add(:visit_home(:pine_fort)) fails moves.Refusal.no_cook
  expect diary.moves.is_empty()
}

test "undo stops at the start of the year" {
  var diary = Diary { moves: [:end_year, :hire(:plum_ford, 0, 0)] }
  diary.undo()
  diary.undo()
  expect diary.moves == [:end_year]
}

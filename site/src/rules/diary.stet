// A game as it's saved: its valley and its moves. Loading plays them again, so no saved text can
// give a family that the rules don't allow.
import json { Json }
import ./game { Game }
import ./moves { Move }
import ./valley { ValleyNumber }

// This valley offers a happy accident in its first year, which shows a newcomer the idea.
const first_valley = 45

pub data Diary { valley: ValleyNumber = first_valley, moves: List<Move> = [] }
pub Diary is Json

// Fails if the rules refuse any of the moves.
pub fn Diary.replay(self) -> Game {
  // A panic here would come back at every reload.
  claim never panics except ["deep recursion"]
  claim if succeeds {
    result.valley.number == @valley and result.year == 1 + @years_ended()
  }

  // No move is skipped, and none that's refused is passed over.
  claim if succeeds {
    Game.play.calls.size == @moves.size and Game.play never failed
  }

  claim before Game.play(_, move) { @moves.get(Game.play.calls.size) == move }

  var game = Game(@valley)
  for move in @moves { game.play(move) }
  game
}

pub fn read(text: Str) -> Diary? {
  // Calling replay here also claims that it doesn't fail.
  claim if result is some(diary) { diary.replay().valley.number == diary.valley }

  diary = try json.try_decode<Diary>(text)
  _ = diary.replay() catch _ { return none }
  diary
}

pub fn Diary.add(edit self, move: Move) {
  claim if fails { identical(self, old self) } else { @moves == old @moves + [move] }
  claim @valley == old @valley
  claim if (old self).replay() returns game { succeeds == (game.refusal(move) is none) }

  if @replay().refusal(move) is some(refusal) { fail refusal }
  @moves.push(move)
}

// A year that has ended stays ended, or players could peek at next year's applicants.
pub fn Diary.can_undo(self) -> Bool { @moves.last() is some(move) and move != :end_year }

pub fn Diary.undo(edit self) {
  claim @valley == old @valley and @years_ended() == old @years_ended()
  claim if (old @moves).last() is some(move) and move != :end_year {
    @moves + [move] == old @moves
  } else {
    @moves == old @moves
  }

  if @can_undo() { _ = @moves.pop() }
}

spec fn Diary.years_ended(self) -> Int { @moves.count(move => move == :end_year) }

pub proof fn a_save_reads_back(saved: Diary) {
  claim if saved.replay() returns _ { read(json.encode(saved)) == saved }
}

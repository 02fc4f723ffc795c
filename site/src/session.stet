// The game that's being played, which is saved in the browser after every move.
import storage
import widgets/toasts
import ./rules/diary { Diary }
import ./rules/game { Game }
import ./rules/moves { Move }
import ./rules/towns { Town, home }

live saved = storage.slot("diary", Diary {}, from_text: text => diary.read(text))

pub live current: Game = @saved.value.replay() catch _ { panic("a diary is checked as it's read") }

pub var selected: Town = home

pub fn select(town: Town) { @selected = town }

pub fn play(move: Move) {
  @saved.change(it => it.add(move)) catch refusal { toasts.show(refusal.message(), kind: :warning) }
}

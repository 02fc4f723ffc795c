// The game that's being played, which is saved in the browser after every move.
import storage
import widgets/toasts
import ./rules/diary { Diary }
import ./rules/game { Game }
import ./rules/moves { Move }
import ./rules/valley { ValleyNumber }
import ./rules/towns { Town, home }

pub type Errand = hire | visit_home | retrain | take_apprentice | hand_over | stay_on

live saved = storage.slot(
  "diary",
  Diary {},
  from_text: text => diary.read(text),
  on.outside_change: if @current.is_over() { @errand = none },
)

pub live current: Game = @saved.value.replay() catch _ { panic("a diary is checked as it's read") }

pub live can_undo = @saved.value.can_undo()

// Whether the game is a fresh one that stands in for a save which couldn't be read.
pub live is_save_unreadable = @saved.is_unreadable

pub var games_started = 0
pub var selected: Town = home

// The errand whose dialog is open, for the selected town.
pub var errand: Errand? = none

// The tasting takes the dialog's place, so an errand that was left open would come back later.
tested claim @errand is none or not @current.is_over()

pub fn select(town: Town) {
  @selected = town

  // On a phone, the panel is below the map. If it doesn't all fit, its heading matters most.
  Window.scroll_into_view("town-panel")
  Window.scroll_into_view("town-name")
}

pub fn set_errand(next: Errand?) { @errand = next }

pub fn play(move: Move) {
  var next = copy @saved.value
  next.add(move) catch refusal {
    return toasts.show(refusal.message(@current.has_next_year()), kind: :warning)
  }

  save(next)
}

pub fn undo() {
  var next = copy @saved.value
  next.undo()
  save(next)
}

pub fn start_over(valley: ValleyNumber) {
  save(Diary { valley })
  @selected = home
  @errand = none
  @games_started += 1
}

// Replaces the game that's showing, and no other. A tab that was frozen may have missed a save.
fn save(next: Diary) {
  shown = copy @saved.value
  was_showing = @saved.change(newest => {
    if newest != shown { return false }
    newest = copy next
    true
  })

  if not was_showing {
    toasts.show("The game had moved on in another tab, so nothing was done.", kind: :warning)
  }
}

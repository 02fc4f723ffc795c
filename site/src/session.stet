// The game that's being played, which is saved in the browser after every move.
import widgets/toasts
import ./rules/diary { Diary }
import ./rules/game { Game }
import ./rules/moves { Move }
import ./rules/valley { ValleyNumber }
import ./save_slot { save_slot, unreadable_text }
import ./selection

// What this tab knows of the save. Only `catch_up` and `save` change it:
//
//   catch_up finds unreadable text that's new    any state  -> unreadable
//   catch_up finds that such text has gone       any state  -> readable
//   save succeeds                                any state  -> readable
//   save fails                                   unreadable -> played_over, and the others stay
type SaveState =
  // Storage has a game, or nothing yet. The tab shows that, with any moves that it failed to save.
  | readable
  // Storage has this text, which can't be read. A fresh game stands in for it.
  | unreadable(text: Text)
  // The fresh game has been played but couldn't be saved, so the text is still there.
  | played_over(text: Text)

fn state_for(unreadable: Text?) -> SaveState {
  if unreadable is some(text) { :unreadable(text) } else { :readable }
}

fn SaveState.unreadable_text(self) -> Text? {
  match self {
    :readable => none
    :unreadable(text) | :played_over(text) => text
  }
}

live slot = save_slot(on.new_diary: close_errand_if_over(), on.new_text: _ = catch_up())

var state = state_for(unreadable_text())

live current_diary: Diary = if @state is :unreadable(_) { Diary {} } else { copy @slot.held }

pub live current: Game = @current_diary.replay() catch _ {
  panic("a diary is checked as it's read")
}

pub live can_undo = @current_diary.can_undo()

// The page warns of unreadable text for as long as it's in storage.
pub live is_save_unreadable = @state != :readable

// These three counts mean nothing in themselves. Each only changes to restart something.
pub var games_started = 0    // The main view, which goes back to the map.
pub var games_displaced = 0  // The top bar's dialogs, and the warning of an unreadable save.
var saves_tried = 0          // The warning of a failed save.

// Moves that were given up for a fresh game aren't warned of. A toast with a button is the kind
// that goes when its task is stopped.
task warn_of_failed_save {
  run while @slot.has_failed and @state is not :unreadable(_)
  restart on @saves_tried

  _ = await toasts.show_with_button(
    "Your changes couldn't be saved on this device.",
    "OK",
    kind: :warning,
    duration: 0s,
  )
}

pub fn play(move: Move) {
  var next = copy @current_diary
  next.add(move) catch refusal {
    return toasts.show(refusal.message(@current.has_next_year()), kind: :warning)
  }

  save(next)
}

pub fn undo() {
  var next = copy @current_diary
  next.undo()
  save(next)
}

pub fn start_over(valley: ValleyNumber) {
  save(Diary { valley })
  begin_at_home()
}

// Replaces the game that's showing, and no other. A tab that was frozen may have missed a save.
fn save(next: Diary) {
  if catch_up() { return say_game_moved_on() }
  if @state is :unreadable(_) {
    @slot.overwrite(next)
  } else if not @slot.replace(next) {
    return say_game_moved_on()
  }

  @saves_tried += 1
  @state = if @slot.has_failed and @state.unreadable_text() is some(text) {
    :played_over(text)
  } else {
    :readable
  }
}

fn say_game_moved_on() {
  toasts.show("The game had moved on in another tab, so nothing was done.", kind: :warning)
}

// Looks for unreadable text that has come, changed or gone. Returns true if a fresh game has begun
// or ceased to stand in. The slot follows readable saves by itself, unless it has unsaved moves.
fn catch_up() -> Bool {
  found = unreadable_text()
  if found == @state.unreadable_text() { return false }
  was_standing_in = @state is :unreadable(_)
  @slot.read_again()
  @state = state_for(found)
  if found is none {
    close_errand_if_over()
    return was_standing_in
  }

  @games_displaced += 1
  begin_at_home()
  true
}

fn begin_at_home() {
  selection.reset()
  @games_started += 1
}

// The tasting takes the dialog's place, so an errand that was left open would come back later.
tested claim selection.errand is none or not @current.is_over()

fn close_errand_if_over() {
  if @current.is_over() { selection.close_errand() }
}

// The game that's being played, which is saved in the browser after every move.
import storage
import widgets/toasts
import ./rules/diary { Diary }
import ./rules/game { Game }
import ./rules/moves { Move }
import ./rules/valley { ValleyNumber }
import ./rules/towns { Town, home }

pub type Errand = hire | visit_home | retrain | take_apprentice | hand_over | stay_on

const save_key = "diary"

live saved = storage.slot(
  save_key,
  Diary {},
  from_text: text => diary.read(text),
  shows_notice: false,
  on.outside_change: drop_errand_if_over(),
)

// The slot says nothing when another tab saves text that it can't read.
live other_tabs = storage.watch(save_key, on.outside_change: _ = catch_up_with_unreadable())

// The saved text that can't be read, as this tab last found it.
var unreadable_text: Text? = unreadable_save()

// The slot keeps its old game when it finds such text, so a fresh one stands in until it's played.
var is_standing_in = @unreadable_text is not none

live current_diary: Diary = if @is_standing_in { Diary {} } else { copy @saved.value }

pub live current: Game = @current_diary.replay() catch _ {
  panic("a diary is checked as it's read")
}

pub live can_undo = @current_diary.can_undo()

// Whether the game is a fresh one that stands in for a save which couldn't be read.
pub live is_save_unreadable = @unreadable_text is not none

// How often such a save has taken the place of the game in this tab.
pub var games_displaced = 0

var saves_tried = 0

// The slot's own notice would come only once, however many more saves failed. A toast with a button
// is the kind that goes when its task is stopped.
task warn_of_failed_save {
  run while @saved.has_failed and not @is_standing_in
  restart on @saves_tried

  _ = await toasts.show_with_button(
    "Your changes couldn't be saved on this device.",
    "OK",
    kind: :warning,
    duration: 0s,
  )
}

pub var games_started = 0
pub var selected: Town = home

// The errand whose dialog is open, for the selected town.
pub var errand: Errand? = none

// The tasting takes the dialog's place, so an errand that was left open would come back later.
tested claim @errand is none or not @current.is_over()

fn drop_errand_if_over() {
  if @current.is_over() { @errand = none }
}

pub fn select(town: Town) {
  @selected = town

  // On a phone, the panel is below the map. If it doesn't all fit, its heading matters most.
  Window.scroll_into_view("town-panel")
  Window.scroll_into_view("town-name")
}

pub fn set_errand(next: Errand?) { @errand = next }

pub fn play(move: Move) {
  var next = copy @current_diary
  next.add(move) catch refusal {
    return toasts.show(refusal.message(@current.has_next_year()), kind: :warning)
  }

  save(next)
}

pub fn undo() {
  var next = copy @current_diary
  next.undo()
  save(next)
}

pub fn start_over(valley: ValleyNumber) {
  save(Diary { valley })
  begin_at_home()
}

fn begin_at_home() {
  @selected = home
  @errand = none
  @games_started += 1
}

// Replaces the game that's showing, and no other. A tab that was frozen may have missed a save.
fn save(next: Diary) {
  if catch_up_with_unreadable() or not replace_current(next) {
    return toasts.show("The game had moved on in another tab, so nothing was done.", kind: :warning)
  }

  @saves_tried += 1
  @is_standing_in = false
  if not @saved.has_failed { @unreadable_text = none }
}

// Returns false if another game has been saved since.
fn replace_current(next: Diary) -> Bool {
  if @is_standing_in {
    // The slot wouldn't write a game that it already holds, so it's given another first.
    if @saved.value == next {
      @saved.set(Diary { ..next, moves: next.moves + [:end_year] })
    }

    @saved.set(next)
    return true
  }

  shown = copy @current_diary
  @saved.change(newest => {
    if newest != shown { return false }
    newest = copy next
    true
  })
}

fn unreadable_save() -> Text? {
  text = try Storage.get(:local, save_key)
  if diary.read(text) is none { text } else { none }
}

// Looks for an unreadable save that has come, changed or gone. Returns true if that brings another
// game. Otherwise the slot has the say, and it keeps moves that it couldn't save.
fn catch_up_with_unreadable() -> Bool {
  found = unreadable_save()
  if found == @unreadable_text { return false }
  was_standing_in = @is_standing_in
  @saved.read_again()
  @unreadable_text = found
  @is_standing_in = found is not none
  if @is_standing_in {
    @games_displaced += 1
    begin_at_home()
  }

  drop_errand_if_over()
  was_standing_in or @is_standing_in
}

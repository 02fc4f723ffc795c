// The diary in the browser's storage. This is Stet's slot with our workarounds for it, and
// session.stet decides what a player sees.
import storage
import ./rules/diary { Diary }

const save_key = "diary"

// `on.new_diary` runs when the slot has taken in another tab's diary. `on.new_text` runs whenever
// another tab may have changed the text, whether or not it can be read.
pub helper save_slot(on.new_diary, on.new_text) {
  live slot = storage.slot(
    save_key,
    Diary {},
    from_text: text => diary.read(text),
    // The slot's own notice would come only once, however many more saves failed.
    shows_notice: false,
    on.outside_change: on.new_diary(),
  )

  // The slot says nothing when another tab saves text that it can't read.
  live other_tabs = storage.watch(save_key, on.outside_change: on.new_text())

  // The last diary that was read or written, even if writing it failed. It stays when the text is
  // replaced by one that can't be read.
  pub live held = @slot.value

  // Whether the latest write failed.
  pub live has_failed = @slot.has_failed

  pub fn read_again() { @slot.read_again() }

  // Writes `next` in place of the held diary. Returns false if another has been saved since.
  pub fn replace(next: Diary) -> Bool {
    expected = copy @slot.value
    @slot.change(newest => {
      if newest != expected { return false }
      newest = copy next
      true
    })
  }

  // Writes `next` over whatever is there. Unreadable text is first copied to "diary.unread".
  pub fn overwrite(next: Diary) {
    // The slot wouldn't write a diary that it already holds, so it's given another first.
    if @slot.value == next { @slot.set(Diary { ..next, moves: next.moves + [:end_year] }) }

    @slot.set(next)
  }
}

// The text that's in storage at this moment, if it can't be read.
pub fn unreadable_text() -> Text? {
  text = try Storage.get(:local, save_key)
  if diary.read(text) is none { text } else { none }
}

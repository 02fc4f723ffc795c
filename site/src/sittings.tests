// Long sittings at one tab, in which anything may happen to the save between two clicks.
import json
import random
import test_tabs { BrowserTab, css, wait }
import ./rules/diary { Diary }
import ./page_steps {
  figure_parts, open_after, open_on, saved_text, store_save, unreadable_warning, unsaved_warning,
}
import ./rules/sample_games { three_branches }

with test_tabs

// What another tab may leave in storage: nothing, games, and texts that can't be read.
fn other_saves() -> List<Text?> {
  game = json.encode(Diary { moves: three_branches })
  [
    none,
    game,
    json.encode(Diary {}),
    game.replace("end_year", "hold_a_fair"),
    game.replace("bell_hill", "heron_port"),
    "",
  ]
}

fn is_unreadable(saved: Text?) -> Bool { saved is some(text) and diary.read(text) is none }

// The parts of the page that tell one game from another, and those with what's laid over them.
const game_parts = "{figure_parts}, .tag, .liking"
const all_parts = "{game_parts}, .alert, #town-panel h2, dialog"

// Whether these parts of a tab are as they'd be after a reload.
fn matches_reload(tab: BrowserTab, parts: Str) -> Bool {
  reloaded = open_on(saved_text(tab), browser: "another")
  expected = reloaded.texts(css(parts))
  reloaded.close()
  tab.texts(css(parts)) == expected
}

data Sitting {
  tab: BrowserTab,
  // The save as it was when the tab last had a chance to learn of it.
  known: Text?,
}

fn Sitting.saved(self) -> Text? { saved_text(@tab) }

fn Sitting.hear_of_the_save(edit self) {
  if is_unreadable(@saved()) and @saved() != @known {
    expect matches_reload(@tab, all_parts) and not @tab.is_visible(unsaved_warning)
  }

  @known = @saved()
}

// Presses a button that changes the game.
fn Sitting.press(edit self, button: Str) {
  if @tab.count(button) == 0 { return }
  (before, was_warned) = (@saved(), @tab.is_visible(unreadable_warning))
  @tab.click(button)
  if before is some(text) and is_unreadable(before) and @saved() != before {
    expect was_warned and before == @known
    expect @tab.stored_keys(:local).any(key => @tab.stored(:local, key) == text)
  } else if is_unreadable(before) {
    @hear_of_the_save()
  }

  @known = @saved()
  if @saved() != before {
    expect not @tab.is_visible(unsaved_warning)
  } else {
    expect @tab.is_visible(unsaved_warning) or matches_reload(@tab, game_parts)
  }
}

fn Sitting.play(edit self, choice: Int) {
  if @tab.count(css("dialog")) == 1 {
    @press(css("dialog .offer:first-child button:enabled, dialog form .primary"))
    @tab.press("escape")
    return
  }

  if @tab.count("Dismiss") == 1 {
    @tab.click("Dismiss")
    wait(1s)
  }

  match choice {
    0 => @tab.click("New game")
    1 => {
      @tab.press_in(css("#town-plum_ford"), "enter")
      @tab.click(css(".errands button:first-child"))
    }
    2 => @press(css("[aria-label='Undo']:enabled"))
    else => @press(css("[aria-label='End the year']"))
  }
}

test "no click replaces an unreadable save, or leaves its own game unsaved, without a warning" {
  set_time_limit(5m)
  var dice = random.new(each(1, 2, 3))
  tab = open_after(three_branches)
  var sitting = Sitting { tab, known: saved_text(tab) }
  saves = other_saves()
  for _ in 0..150 {
    wait(1s)
    match dice.below(16) {
      0 | 1 => store_save(tab, saves[dice.below(saves.size)], is_heard: false)
      2 | 3 => {
        text = saves[dice.below(saves.size)]
        if text == sitting.saved() { continue }
        store_save(tab, text)
        sitting.hear_of_the_save()
      }
      4 | 5 => tab.set_storage_full(dice.below(2) == 0)
      6 => {
        tab.reload()
        sitting.hear_of_the_save()
      }
      else => sitting.play(dice.below(5))
    }
  }
}

// What a slip of the finger can cost, whichever button it's on.
import test_tabs { BrowserTab, css }
import ./page_steps { open_after, saved_diary, saved_text }
import ./rules/sample_games { three_branches }

with test_tabs

// Every kind of button is showing and enabled here: there's a move to undo, and lessons to take.
fn open_busy_game() -> BrowserTab {
  tab = open_after(three_branches + [:hire(:tea_steps, 0, 0)])
  tab.click("Bell Hill")
  tab
}

// The label of each button that Tab reaches.
fn buttons() -> List<Text> {
  tab = open_busy_game()
  tab.focus("How to play")
  var labels = List<Text>()
  while labels.size < tab.count(css("button:enabled:not([tabindex='-1'])")) {
    if tab.count(css("button:focus")) == 1 { labels.push(tab.name_of(css("button:focus"))) }
    tab.press("tab")
  }

  tab.close()
  labels
}

// The valley and the year, which are all that Undo and playing again can't bring back.
fn progress(tab: BrowserTab) -> (Int, Int) {
  saved = saved_diary(tab)
  (saved.valley, saved.replay().year)
}

test "a double click on any button costs no more than one click" {
  set_time_limit(120s)
  labels = buttons()
  expect labels.has("End the year") and labels.has("Retrain · 200")
  for label in labels {
    once = open_busy_game()
    once.click(label)
    expected = progress(once)
    once.close()

    twice = open_busy_game()
    twice.double_click(label)
    expect (label, progress(twice)) == (label, expected)
    twice.close()
  }
}

test "the key that opens a dialog changes nothing if it's pressed again" {
  set_time_limit(120s)
  var dialogs = 0
  for label in buttons() {
    tab = open_busy_game()
    before = saved_text(tab)
    tab.press_in(label, "enter")
    if tab.count(css("dialog")) == 1 {
      dialogs += 1
      tab.press("enter")
      expect (label, saved_text(tab)) == (label, before)
    }

    tab.close()
  }

  expect dialogs == 5
}

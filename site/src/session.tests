// Saving a game that can be read: from several tabs, and into storage that's full.
import json
import test_tabs { BrowserTab, css, open_tab, wait }
import ./page_steps {
  figure_parts, figures, is_in_view, open_after, open_with_an_unsaved_year, saved_text, store_save,
  unsaved_warning,
}
import ./rules/sample_games { recorded_until, three_branches, years }

with test_tabs

test "two tabs play the same game" {
  (first, second) = (open_tab("/"), open_tab("/"))
  first.click("End the year")
  second.click("End the year")
  expect figures(first) == ["3 of 30", "400", "200"]
}

// Another tab saves these moves, and this one doesn't hear of it, as when it's frozen.
fn miss(tab: BrowserTab, moves: List<Move>) {
  store_save(tab, json.encode(Diary { moves }), is_heard: false)
}

test "a tab that has fallen behind doesn't hire from another year's applicants" {
  tab = open_after(three_branches)
  tab.click("Tea Steps")
  tab.click("Open a branch · 330")
  miss(tab, three_branches + years(1))
  tab.click("Hire Ming for 330")
  expect figures(tab) == ["5 of 30", "828", "1,068"]
  expect tab.is_visible("The game had moved on in another tab, so nothing was done.")
}

// The clicks for each way to change a game.
const changes: List<List<Text>> = [
  ["End the year"],
  ["Undo"],
  ["Reed Mill", "Open a branch · 660", "Hire Shan for 660"],
  ["Bell Hill", "Visit home · 60", "Learn from Grandmother for 60"],
  ["Bell Hill", "Retrain · 200", "Learn from Long for 200"],
  ["New game", "Start"],
]

test "a click only changes the game that was showing, and otherwise catches up with the saved one" {
  set_time_limit(120s)
  start = three_branches + [:hire(:tea_steps, 0, 0)] + years(5)
  shown = start + [:hire(:three_bridges, 0, 1)]
  newer = each(start, start + [:hire(:three_bridges, 1, 1)], shown + years(1))
  for clicks in changes {
    tab = open_after(shown)
    for label in clicks[..clicks.size - 1] { tab.click(label) }
    miss(tab, newer)
    tab.click(clicks[clicks.size - 1])
    expect saved_text(tab) == json.encode(Diary { moves: newer })

    caught_up = tab.texts(css("{figure_parts}, .tag"))
    tab.reload()
    expect tab.texts(css("{figure_parts}, .tag")) == caught_up
    tab.close()
  }
}

test "a game goes on while it can't be saved, and is saved whole once it can" {
  tab = open_after(three_branches)
  tab.set_storage_full(true)
  for _ in 0..2 { tab.click("End the year") }
  expect figures(tab)[0] == "6 of 30"
  tab.set_storage_full(false)
  tab.click("End the year")
  tab.reload()
  expect figures(tab)[0] == "7 of 30"
}

test "each year that isn't saved brings the warning back into view, until one is" {
  tab = open_after(recorded_until(10))
  tab.resize(390, 800)
  tab.set_storage_full(true)
  tab.scroll_by(css("main"), 0.0, 9999.0)
  for _ in 0..4 {
    tab.click("End the year")
    wait(1s)
    expect tab.is_visible(unsaved_warning)
    expect is_in_view(tab, css("body *", text: unsaved_warning), 390, 800)
    tab.click("Dismiss")
    wait(1s)
    expect not tab.is_visible(unsaved_warning)
  }

  expect figures(tab) == ["14", "4,794", "7,784"]
  tab.set_storage_full(false)
  tab.click("End the year")
  wait(1s)
  expect not tab.is_visible(unsaved_warning)
  tab.reload()
  expect figures(tab) == ["15", "5,720", "8,710"]
}

test "a tab with unsaved moves keeps its own game when another tab saves one" {
  later = json.encode(Diary { moves: recorded_until(14) })
  tab = open_with_an_unsaved_year()
  store_save(tab, later)
  expect figures(tab) == ["11 of 30", "2,016", "5,006"]
  tab.click("End the year")
  expect figures(tab) == ["12 of 30", "2,942", "5,932"]
  expect tab.is_visible(unsaved_warning) and saved_text(tab) == later
  tab.reload()
  expect figures(tab) == ["14 of 30", "2,216", "8,638"]
}

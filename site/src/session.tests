import json
import test_tabs { BrowserTab, css, role, wait }
import ./page_steps {
  figure_parts, figures, is_in_view, open_after, open_offers, open_on, saved_text, set_aside_text,
  store_save, unreadable_warning, unsaved_warning,
}
import ./rules/sample_games { recorded_until, three_branches, years }

with test_tabs

// Another tab saves these moves, and this one doesn't hear of it, as when it's frozen.
fn miss(tab: BrowserTab, moves: List<Move>) {
  store_save(tab, json.encode(Diary { moves }), is_heard: false)
}

test "a tab that has fallen behind doesn't hire from another year's applicants" {
  tab = open_after(three_branches)
  tab.click("Tea Steps")
  tab.click("Open a branch · 330")
  miss(tab, three_branches + years(1))
  tab.click("Hire Ming for 330")
  expect figures(tab) == ["5 of 30", "828", "1,068"]
  expect tab.is_visible("The game had moved on in another tab, so nothing was done.")
}

// The clicks for each way to change a game.
const changes: List<List<Text>> = [
  ["End the year"],
  ["Undo"],
  ["Reed Mill", "Open a branch · 660", "Hire Shan for 660"],
  ["Bell Hill", "Visit home · 60", "Learn from Grandmother for 60"],
  ["Bell Hill", "Retrain · 200", "Learn from Long for 200"],
  ["New game", "Start"],
]

test "a click only changes the game that was showing, and otherwise catches up with the saved one" {
  set_time_limit(120s)
  start = three_branches + [:hire(:tea_steps, 0, 0)] + years(5)
  shown = start + [:hire(:three_bridges, 0, 1)]
  newer = each(start, start + [:hire(:three_bridges, 1, 1)], shown + years(1))
  for clicks in changes {
    tab = open_after(shown)
    for label in clicks[..clicks.size - 1] { tab.click(label) }
    miss(tab, newer)
    tab.click(clicks[clicks.size - 1])
    expect saved_text(tab) == json.encode(Diary { moves: newer })

    caught_up = tab.texts(css("{figure_parts}, .tag"))
    tab.reload()
    expect tab.texts(css("{figure_parts}, .tag")) == caught_up
    tab.close()
  }
}

test "a game goes on while it can't be saved, and is saved whole once it can" {
  tab = open_after(three_branches)
  tab.set_storage_full(true)
  for _ in 0..2 { tab.click("End the year") }
  expect figures(tab)[0] == "6 of 30"
  tab.set_storage_full(false)
  tab.click("End the year")
  tab.reload()
  expect figures(tab)[0] == "7 of 30"
}

test "each year that isn't saved brings the warning back into view, until one is" {
  tab = open_after(recorded_until(10))
  tab.resize(390, 800)
  tab.set_storage_full(true)
  tab.scroll_by(css("main"), 0.0, 9999.0)
  for _ in 0..4 {
    tab.click("End the year")
    wait(1s)
    expect tab.is_visible(unsaved_warning)
    expect is_in_view(tab, css("body *", text: unsaved_warning), 390, 800)
    tab.click("Dismiss")
    wait(1s)
    expect not tab.is_visible(unsaved_warning)
  }

  expect figures(tab) == ["14", "4,794", "7,784"]
  tab.set_storage_full(false)
  tab.click("End the year")
  wait(1s)
  expect not tab.is_visible(unsaved_warning)
  tab.reload()
  expect figures(tab) == ["15", "5,720", "8,710"]
}

test "a player is told when a long game no longer replays" {
  tab = open_after(three_branches + years(20) + [:hire(:heron_port, 0, 0)])
  expect figures(tab) == ["1 of 30", "200", "0"]
  expect tab.texts(role(:alert)) == [unreadable_warning]
}

test "any saved text is either played or warned of, and isn't lost by looking or by playing on" {
  whole = json.encode(Diary { moves: three_branches })
  text = each(
    whole,
    "",
    "dumplings",
    whole.first_bytes(whole.size - 1),
    whole.replace("45", "0"),
    whole.replace("bell_hill", "heron_port"),
    whole.replace("end_year", "hold_a_fair"),
  )
  tab = open_on(text)
  tab.reload()
  expect saved_text(tab) == text
  if text == whole {
    expect figures(tab)[0] == "4 of 30" and tab.count(role(:alert)) == 0
    return
  }

  expect tab.texts(role(:alert)) == [unreadable_warning]
  tab.click("End the year")
  expect tab.count(role(:alert)) == 0
  expect set_aside_text(tab) == text
}

// A later game, as a newer version of the page might save it.
fn newer_save() -> Text {
  later = json.encode(Diary { moves: recorded_until(27) })
  later.replace(`"end_year"]`, `"end_year","hold_a_fair"]`)
}

test "an open tab gives way to a save that it can't read, and sets that aside when play goes on" {
  tab = open_after(recorded_until(24))
  store_save(tab, newer_save())
  expect figures(tab) == ["1 of 30", "200", "0"]
  expect tab.is_visible(unreadable_warning) and saved_text(tab) == newer_save()

  tab.click("End the year")
  expect figures(tab) == ["2 of 30", "300", "100"]
  expect not tab.is_visible(unreadable_warning)
  expect set_aside_text(tab) == newer_save()
}

test "a tab that missed a save that it can't read catches up, whichever button is pressed" {
  set_time_limit(120s)
  (year, clicks): (Int, List<Text>) = each(
    (24, ["End the year"]),
    (24, ["Lantern City", "Retrain · 200", "Learn from Feng for 200"]),
    (24, ["Lantern City", "Ask to stay · 90", "Keep Gang for 90", "Undo"]),
    (24, ["New game", "Start"]),
    (1, ["End the year"]),
  )
  tab = open_after(recorded_until(year))
  for label in clicks[..clicks.size - 1] { tab.click(label) }
  store_save(tab, newer_save(), is_heard: false)
  tab.click(clicks[clicks.size - 1])
  expect saved_text(tab) == newer_save()
  expect figures(tab) == ["1 of 30", "200", "0"]
  expect tab.is_visible(unreadable_warning)
}

test "a tab that was warned follows the next save that it can read, even to the end of a game" {
  finished = json.encode(Diary { moves: years(30) })
  tab = open_after(years(30))
  store_save(tab, "dumplings")
  open_offers(tab, :plum_ford, "Open a branch")
  store_save(tab, finished)
  expect figures(tab) == ["30 of 30", "2,200", "2,000"]
  expect not tab.is_visible(unreadable_warning)
  tab.click("Valley")
  expect tab.count(css("dialog")) == 0
}

test "playing on replaces an unreadable save even with the very game that the tab had before" {
  moves = years(each(1, 0))
  tab = open_after(moves)
  store_save(tab, "dumplings")
  if moves == [:end_year] {
    tab.click("End the year")
  } else {
    tab.click("New game")
    tab.type("Valley number", "45")
    tab.click("Start")
  }

  expect saved_text(tab) == json.encode(Diary { moves })
  expect set_aside_text(tab) == "dumplings"
}

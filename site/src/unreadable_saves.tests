// Saved text that's damaged, or that a newer version of the page wrote. sittings.tests mixes it at
// random with all else that can happen to a save.
import json
import test_tabs { BrowserTab, css, role, wait }
import ./rules/diary { Diary }
import ./page_steps {
  figures, is_in_view, open_after, open_offers, open_on, open_with_an_unsaved_year, saved_text,
  set_aside_text, store_save, unreadable_warning, unsaved_warning,
}
import ./rules/sample_games { recorded_until, three_branches, years }

with test_tabs

test "a player is told when a long game no longer replays" {
  tab = open_after(three_branches + years(20) + [:hire(:heron_port, 0, 0)])
  expect figures(tab) == ["1 of 30", "200", "0"]
  expect tab.texts(role(:alert)) == [unreadable_warning]
}

test "any saved text is either played or warned of, and isn't lost by looking or by playing on" {
  whole = json.encode(Diary { moves: three_branches })
  text = each(
    whole,
    "",
    "dumplings",
    `{"valley": 45, "moves": [`,
    whole.first_bytes(whole.size - 1),
    json.encode(Diary { moves: [:end_year, :end_year, :hire(:heron_port, 0, 0)] }),
    whole.replace("45", "0"),
    whole.replace("bell_hill", "heron_port"),
    whole.replace("end_year", "hold_a_fair"),
  )
  tab = open_on(text)
  tab.reload()
  expect saved_text(tab) == text
  if text == whole {
    expect figures(tab)[0] == "4 of 30" and tab.count(role(:alert)) == 0
    return
  }

  expect tab.texts(role(:alert)) == [unreadable_warning]
  tab.click("End the year")
  expect figures(tab) == ["2 of 30", "300", "100"] and tab.count(role(:alert)) == 0
  expect set_aside_text(tab) == text
}

// A later game, as a newer version of the page might save it.
fn newer_save() -> Text {
  later = json.encode(Diary { moves: recorded_until(27) })
  later.replace(`"end_year"]`, `"end_year","hold_a_fair"]`)
}

test "an open tab gives way to a save that it can't read, and sets that aside when play goes on" {
  tab = open_after(recorded_until(24))
  store_save(tab, newer_save())
  expect figures(tab) == ["1 of 30", "200", "0"]
  expect tab.is_visible(unreadable_warning) and saved_text(tab) == newer_save()

  tab.click("End the year")
  expect figures(tab) == ["2 of 30", "300", "100"]
  expect not tab.is_visible(unreadable_warning)
  expect set_aside_text(tab) == newer_save()
}

test "a tab that missed a save that it can't read catches up, whichever button is pressed" {
  set_time_limit(120s)
  (year, clicks): (Int, List<Text>) = each(
    (24, ["End the year"]),
    (24, ["Lantern City", "Retrain · 200", "Learn from Feng for 200"]),
    (24, ["Lantern City", "Ask to stay · 90", "Keep Gang for 90", "Undo"]),
    (24, ["New game", "Start"]),
    (1, ["End the year"]),
  )
  tab = open_after(recorded_until(year))
  for label in clicks[..clicks.size - 1] { tab.click(label) }
  store_save(tab, newer_save(), is_heard: false)
  tab.click(clicks[clicks.size - 1])
  expect saved_text(tab) == newer_save()
  expect figures(tab) == ["1 of 30", "200", "0"]
  expect tab.is_visible(unreadable_warning)
}

test "a tab that was warned follows the next save that it can read, even to the end of a game" {
  finished = json.encode(Diary { moves: years(30) })
  tab = open_after(years(30))
  store_save(tab, "dumplings")
  open_offers(tab, :plum_ford, "Open a branch")
  store_save(tab, finished)
  expect figures(tab) == ["30 of 30", "2,200", "2,000"]
  expect not tab.is_visible(unreadable_warning)
  tab.click("Valley")
  expect tab.count(css("dialog")) == 0
}

test "playing on replaces an unreadable save even with the very game that the tab had before" {
  moves = years(each(1, 0))
  tab = open_after(moves)
  store_save(tab, "dumplings")
  if moves == [:end_year] {
    tab.click("End the year")
  } else {
    tab.click("New game")
    tab.type("Valley number", "45")
    tab.click("Start")
  }

  expect saved_text(tab) == json.encode(Diary { moves })
  expect set_aside_text(tab) == "dumplings"
}

// Whether the page warns that the save couldn't be read, and that its changes couldn't be saved.
fn both_warnings(tab: BrowserTab) -> (Bool, Bool) {
  wait(1s)
  (tab.is_visible(unreadable_warning), tab.is_visible(unsaved_warning))
}

test "an unreadable save is left whole while storage is full, and set aside once there's room" {
  tab = open_on("dumplings")
  tab.set_storage_full(true)
  tab.click("End the year")
  expect figures(tab) == ["2 of 30", "300", "100"] and both_warnings(tab) == (true, true)
  expect saved_text(tab) == "dumplings"

  tab.set_storage_full(false)
  tab.click("End the year")
  expect figures(tab) == ["3 of 30", "400", "200"] and both_warnings(tab) == (false, false)
  tab.reload()
  expect figures(tab) == ["3 of 30", "400", "200"] and both_warnings(tab) == (false, false)
  expect set_aside_text(tab) == "dumplings"
}

test "a tab gives up its unsaved moves when it meets an unreadable save" {
  tab = open_with_an_unsaved_year()
  store_save(tab, "dumplings")
  expect figures(tab) == ["1 of 30", "200", "0"] and both_warnings(tab) == (true, false)
  tab.click("End the year")
  expect figures(tab) == ["2 of 30", "300", "100"] and both_warnings(tab) == (false, false)
  tab.reload()
  expect figures(tab) == ["2 of 30", "300", "100"] and both_warnings(tab) == (false, false)
}

// End the year is always in view, so it could be pressed by someone who can't see the warning.
test "the warning of an unreadable save comes into view, however the tab learns of it" {
  set_time_limit(120s)
  tab = open_after(three_branches)
  tab.resize(390, 800)
  for way in ["by hearing", "by a click", "by a reload"] {
    for text in ["damaged {way}", "damaged again {way}"] {
      tab.scroll_by(css("main"), 0.0, 9999.0)
      wait(1s)
      expect tab.bounding_box(css(".board")).y < 0.0
      store_save(tab, text, is_heard: way == "by hearing")
      if way == "by a click" { tab.click("End the year") }
      if way == "by a reload" { tab.reload() }
      wait(1s)
      expect (text, is_in_view(tab, css(".alert"), 390, 800)) == (text, true)
    }

    tab.click("End the year")
  }
}

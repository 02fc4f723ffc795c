// Every tooltip on the page, by the keyboard and then by touch.
import json
import test_tabs { BrowserTab, css, open_blank_tab, role, wait }
import ./rules/diary { Diary }
import ./page_steps { open_after, store_save, take_apprentice }
import ./rules/sample_games { recorded_until, three_branches, years }

with test_tabs

test "whatever has a tooltip can be reached by Tab" {
  tab = open_after(three_branches)
  tab.click(each("Valley", "Family tree", "Tasting chart"))
  expect tab.count(css("[data-tip]")) > 0
  expect tab.count(css("[data-tip]:not(button, [tabindex='0'])")) == 0
}

test "a year's takings can be read from the keyboard" {
  tab = open_after(three_branches)
  tab.click("Tea Steps")
  tab.focus("Open a branch · 330")
  for (keys, tip) in [
    ("tab", "Year 1: 191 coins"), ("tab", "Year 2: 229 coins"), ("shift+tab", "Year 1: 191 coins"),
  ] {
    tab.press(keys)
    wait(1s)
    expect tab.texts(role(:tooltip)) == [tip]
  }
}

test "a Tab that scrolls down to the first bar shows its takings" {
  tab = open_after(three_branches)
  tab.resize(1366, 600)
  tab.click("Tea Steps")
  tab.focus("Open a branch · 330")
  wait(1s)
  expect tab.bounding_box(css("li:first-child > .bar")).y > 600.0
  tab.press("tab")
  wait(1s)
  expect tab.bounding_box(css(".bar:focus")).y < 600.0
  expect tab.texts(role(:tooltip)) == ["Year 1: 191 coins"]
}

test "a retired cook's hands can be read from the keyboard" {
  tab = open_after(three_branches + years(11))
  tab.click("Family tree")

  // Tab goes to the picture, and then to the cooks in the order that they were hired.
  for _ in 0..4 { tab.press("tab") }
  wait(1s)
  expect tab.texts(role(:tooltip)) == ["Broad palms: 23% more flour. Makes it doughy and gingery."]
}

test "an apprentice's tip in the tree says where they wait" {
  tab = open_after(recorded_until(18))
  take_apprentice(tab, :heron_port, "Cai II", "Jie")
  tab.click("Family tree")
  expect tab.attribute(css(".place .apprentice"), "data-tip")
    == "Short fingers: 11% less pork. Makes it faithful. Apprentice in Heron Port."
}

// Presses a key this many times, and returns each tip that had the focus but didn't show.
fn missed_tips(tab: BrowserTab, keys: Str, stops: Int) -> List<Text> {
  var missed = List<Text>()
  for _ in 0..stops {
    tab.press(keys)
    wait(500ms)
    if tab.count(css("[data-tip]:focus")) == 0 { continue }
    tip = tab.attribute(css("[data-tip]:focus"), "data-tip") else panic("it has a tip")
    if tab.texts(role(:tooltip)) != [tip] { missed.push(tip) }
  }

  missed
}

// The page scrolls down and up in both windows, and on the phone the tree scrolls sideways too.
test "whatever Tab reaches shows its tip, in every picture and in both directions" {
  set_time_limit(5m)
  (width, height) = each((1366, 330), (360, 400))
  tab = open_after(recorded_until(8))
  tab.resize(width, height)
  picture = each("Valley", "Family tree", "Tasting chart")
  tab.click(picture)
  var stops = 0, missed = List<Text>()
  while tab.count(css("li:nth-child(7) > .bar:focus")) == 0 {
    missed += missed_tips(tab, "tab", 1)
    stops += 1
  }

  missed += missed_tips(tab, "shift+tab", stops)
  expect missed == []
}

test "a tip that Tab scrolled to is still put away by Escape, or by the player's own scroll" {
  tab = open_after(recorded_until(8))
  tab.resize(1366, 600)
  tab.focus("Take an apprentice · 100")
  expect missed_tips(tab, "tab", 1) == [] and tab.count(role(:tooltip)) == 1
  if each(true, false) { tab.press("escape") } else { tab.scroll_by(css("main"), 0.0, -20.0) }
  wait(1s)
  expect tab.count(role(:tooltip)) == 0 and tab.count(css(".bar:focus")) == 1
}

// The recorded game on a touch screen of 390 by 800.
fn open_on_a_phone(year: Int) -> BrowserTab {
  tab = open_blank_tab()
  tab.add_touch_screen()
  tab.resize(390, 800)
  store_save(tab, json.encode(Diary { moves: recorded_until(year) }))
  tab.visit("/")
  wait(5s)
  tab
}

// The tips that show after a tap, which have to be wholly inside the phone's window.
fn tips_after_tap(tab: BrowserTab, target: Str) -> List<Text> {
  tab.tap(target)
  wait(1s)
  tips = tab.texts(role(:tooltip))
  if tips.size == 1 {
    box = tab.bounding_box(role(:tooltip))
    expect box.x >= 0.0 and box.x + box.width <= 390.0
    expect box.y >= 0.0 and box.y + box.height <= 800.0
  }

  tips
}

test "a tap on a year's bar shows its takings until the next tap" {
  tab = open_on_a_phone(31)
  expect tips_after_tap(tab, css("li:first-child > .bar")) == ["Year 1: 191 coins"]
  wait(5s)
  expect tab.texts(role(:tooltip)) == ["Year 1: 191 coins"]
  expect tips_after_tap(tab, css("li:last-child > .bar")) == ["Year 30: 2,800 coins"]
  expect tips_after_tap(tab, css("h2", text: "Takings by flavor")) == []
}

test "a tap on a cook shows their words, and a swipe that starts on one scrolls the tree" {
  tab = open_on_a_phone(31)
  expect tips_after_tap(tab, css(".steamer [aria-label^='Gang:']"))
    == ["Gang: faithful, 7 astray, 4,471 coins"]

  tab.tap("Family tree")
  dai = css(".place [aria-label^='Grandmother → Dai.']")
  expect tips_after_tap(tab, dai) == ["Big thumbs: 12% more ginger. Makes it gingery."]

  before = tab.bounding_box(dai)
  tab.finger_down(dai, before.width / 2.0, before.height / 3.0)
  tab.finger_move(dai, -100.0, before.height / 3.0)
  tab.finger_up()
  wait(1s)
  expect tab.bounding_box(dai).x < before.x - 50.0
  expect tab.count(role(:tooltip)) == 0
}

// A tap on a button presses it, and so has no need of the tip.
test "whatever has a tip and isn't a button shows it at a tap, in every picture" {
  set_time_limit(5m)
  tab = open_on_a_phone(10)
  tab.tap(each("Valley", "Family tree", "Tasting chart"))
  wait(5s)

  // Tab finds each of them, wherever it is on the page.
  var targets = List<(Text, Text)>()
  while targets.size < tab.count(css("[data-tip]:not(button)")) {
    tab.press("tab")
    if tab.count(css("[data-tip]:not(button):focus")) == 0 { continue }
    tip = tab.attribute(css(":focus"), "data-tip") else panic("it has a tip")
    label = tab.attribute(css(":focus"), "aria-label")
    targets.push(
      (
        css(
          if label is some(name) {
            `[aria-label="` + name + `"]`
          } else {
            `[data-tip="` + tip + `"]`
          }
        ),
        tip,
      )
    )
  }

  expect targets.size >= 10
  for (target, tip) in targets + targets.reversed() { expect tips_after_tap(tab, target) == [tip] }
}

test "a tapped tip goes at a scroll, and a second tap brings it back" {
  tab = open_on_a_phone(10)
  bar = css("li:first-child > .bar")
  expect tips_after_tap(tab, bar) == ["Year 1: 191 coins"]
  before = tab.bounding_box(bar)
  tab.finger_down(bar, 3.0, 10.0)
  tab.finger_move(bar, 3.0, 60.0)
  tab.finger_up()
  wait(1s)
  expect tab.bounding_box(bar).y > before.y and tab.count(role(:tooltip)) == 0
  expect tips_after_tap(tab, bar) == ["Year 1: 191 coins"]
}

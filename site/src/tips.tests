import test_tabs { BrowserTab, css, role, wait }
import ./visits { open_after, recorded_until }

with test_tabs

// Presses a key this many times, and returns each tip that had the focus but didn't show.
fn missed_tips(tab: BrowserTab, keys: Str, stops: Int) -> List<Text> {
  var missed = List<Text>()
  for _ in 0..stops {
    tab.press(keys)
    wait(500ms)
    if tab.count(css("[data-tip]:focus")) == 0 { continue }
    tip = tab.attribute(css("[data-tip]:focus"), "data-tip") else panic("it has a tip")
    if tab.texts(role(:tooltip)) != [tip] { missed.push(tip) }
  }

  missed
}

// The page scrolls down and up in both windows, and on the phone the tree scrolls sideways too.
test "whatever Tab reaches shows its tip, in every picture and in both directions" {
  set_time_limit(5m)
  (width, height) = each((1366, 330), (360, 400))
  tab = open_after(recorded_until(8))
  tab.resize(width, height)
  picture = each("Valley", "Family tree", "Tasting chart")
  tab.click(picture)
  var stops = 0, missed = List<Text>()
  while tab.count(css("li:nth-child(7) > .bar:focus")) == 0 {
    missed += missed_tips(tab, "tab", 1)
    stops += 1
  }

  missed += missed_tips(tab, "shift+tab", stops)
  expect missed == []
}

test "a tip that Tab scrolled to is still put away by Escape, or by the player's own scroll" {
  tab = open_after(recorded_until(8))
  tab.resize(1366, 600)
  tab.focus("Take an apprentice · 100")
  expect missed_tips(tab, "tab", 1) == [] and tab.count(role(:tooltip)) == 1
  if each(true, false) { tab.press("escape") } else { tab.scroll_by(css("main"), 0.0, -20.0) }
  wait(1s)
  expect tab.count(role(:tooltip)) == 0 and tab.count(css(".bar:focus")) == 1
}

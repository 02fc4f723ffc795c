import json
import test_tabs { BrowserTab, css }
import ./visits { open_after, three_branches, years }

with test_tabs

// Another tab saves these moves, and this one doesn't hear of it, as when it's frozen.
fn miss(tab: BrowserTab, moves: List<Move>) {
  tab.store(:local, "diary", json.encode(Diary { moves }), is_heard: false)
}

test "a tab that has fallen behind doesn't hire from another year's applicants" {
  tab = open_after(three_branches)
  tab.click("Tea Steps")
  tab.click("Open a branch · 330")
  miss(tab, three_branches + years(1))
  tab.click("Hire Ming for 330")
  expect tab.texts(css(".figures dd")) == ["5 of 30", "828", "1,068"]
  expect tab.is_visible("The game had moved on in another tab, so nothing was done.")
}

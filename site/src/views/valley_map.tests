import test_tabs { css, open_tab }
import ../page_steps { open_after }
import ../rules/sample_games { ming_strays, three_branches, years }

with test_tabs

test "the map prices the towns within reach, and marks those that you can afford" {
  tab = open_after(three_branches)
  expect tab.texts(css(".town:not(.ready) .tag"))
    == ["Grandmother +118", "Dai +125", "Min +88", "Open for 528", "Open for 792"]
  expect tab.texts(css(".ready .tag")) == ["Open for 330", "Open for 396"]
  expect tab.texts(css("#town-bell_hill .liking")) == ["likes it doughy"]
  expect tab.attribute(css("#town-bell_hill .dumpling > :first-child"), "fill")
    == Flavor.doughy.color
}

test "a road shows how far apart its recipes are, and what travelers make of that" {
  tab = open_after(three_branches)
  expect tab.texts(css(".road")) == ["14", "27"]
  expect tab.texts(css(".alike")) == ["14"] and tab.count(css(".unalike")) == 0
  expect open_after(three_branches + [:visit_home(:bell_hill)]).texts(css(".unalike")) == ["41"]
}

test "a branch whose cook has retired asks for another" {
  tab = open_after(three_branches + years(11))
  expect tab.texts(css(".shuttered .name, .shuttered .tag")) == ["Bell Hill", "Needs a cook"]
}

test "a town can be chosen from the keyboard" {
  tab = open_tab("/")
  tab.press_in(css("#town-reed_mill"), each("enter", "space"))
  expect tab.texts(css(".town[aria-pressed=true] .name")) == ["Reed Mill"]
}

test "a price tag goes straight to that town's applicants, and the news then says what's next" {
  tab = open_tab("/")
  tab.click(css("#town-tea_steps .tag"))
  expect tab.is_visible("Who will cook in Tea Steps?")
  tab.click("Hire Tao for 110")
  expect tab.has_text(css(".news"), "End the year")
}

test "on a phone, choosing a town brings its buttons into view" {
  tab = open_after(three_branches)
  tab.resize(390, 800)
  tab.click("Plum Ford")
  box = tab.bounding_box("Visit home · 30")
  expect box.y + box.height <= 800.0
}

test "a road is marked as punished from 28 points, as the legend says" {
  tab = open_after(ming_strays)
  expect tab.texts(css(".unalike")) == ["40", "28"]
  expect tab.texts(css(".legend .loss")) == ["punish 28 or more"]
}

test "the tag of a town that can't hire only chooses that town" {
  tab = open_after(three_branches)
  tab.click(css("#town-plum_ford .tag"))
  expect tab.texts(css("#town-panel h2")) == ["Plum Ford"] and tab.count(css("dialog")) == 0
}

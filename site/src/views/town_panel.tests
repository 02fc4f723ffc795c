import test_tabs { BrowserTab, css, wait }
import ../page_steps { is_in_view, open_after }
import ../rules/sample_games { recorded_until, three_branches, years }

with test_tabs

test "a branch shows its cook, their line and their recipe beside the town's taste" {
  tab = open_after(three_branches)
  tab.click("Bell Hill")
  expect tab.texts(css(".cook h3, .cook p")) == [
    "Min through year 14",
    "Makes it doughy and gingery, 39 points astray",
    "Broad palms: 23% more flour",
    "Grandmother → Dai → Min",
  ]
  expect tab.texts(css(".bars b")) == ["+23", "−3", "+12", "+1"]
  expect tab.attribute(css(".amount.pork"), "d") == "M0 0H-3"
  expect tab.attribute(css(".taste.flour"), "d") == "M32 -4l3 4l-3 4l-3 -4Z"
}

test "a branch shows what each household and each party of travelers orders" {
  tab = open_after(three_branches)
  tab.click("Plum Ford")
  expect tab.texts(css(".households li")) == ["17", "15", "16", "15", "15", "13"]
  expect tab.texts(css(".parties q"))
    == ["This reminds me of Old Well.", "Not quite what I had in Bell Hill."]
  expect tab.texts(css(".parties span")) == ["20", "14"]
  expect tab.texts(css(".takings")) == ["+91", "+34"]
}

test "a town with no cook says why" {
  tab = open_after(three_branches + years(11))
  tab.click("Bell Hill")
  expect tab.has_text(css(".vacancy"), "Min has retired")
  tab.click("Heron Port")
  expect tab.has_text(css(".vacancy"), "Open a branch in a neighboring town first.")
}

test "a traveler complains of a neighbor's new recipe only in the year after trying it" {
  tab = open_after(three_branches + [:visit_home(:bell_hill)])
  tab.click("Plum Ford")
  expect tab.count(css(".parties .loss")) == 0
  tab.click("End the year")
  expect tab.texts(css(".parties .loss")) == ["It was different in Bell Hill."]
  expect tab.texts(css(".parties span")) == ["20", "12"]
}

fn shows_heading(tab: BrowserTab, width: Int, height: Int) -> Bool {
  is_in_view(tab, css("#town-panel h2"), width, height)
}

test "the top bar doesn't hide a town that's picked after scrolling down" {
  tab = open_after(three_branches)
  tab.resize(1366, 768)
  tab.scroll_by(css(".news"), 0.0, 300.0)
  wait(1s)
  expect not shows_heading(tab, 1366, 768)
  tab.click("Old Well")
  wait(1s)
  expect tab.texts(css("#town-panel h2")) == ["Old Well"] and shows_heading(tab, 1366, 768)
}

// The bar has from one row to four at these widths, and the panel is often taller than the window.
test "a picked town's heading is in full view at any size, from anywhere on the page" {
  set_time_limit(120s)
  tab = open_after(recorded_until(30))
  var hidden = List<(Int, Int, F64)>()
  for (width, height) in [
    (1920, 1080), (1366, 768), (1366, 400), (1366, 120), (1000, 500), (961, 600), (960, 600),
    (740, 360), (740, 180), (400, 800), (360, 640), (320, 400), (320, 180), (240, 330),
  ] {
    tab.resize(width, height)
    for (distance, town) in [(-9999.0, "lantern_city"), (300.0, "old_well"), (9999.0, "old_well")] {
      tab.focus(css("#town-{town}"))
      tab.scroll_by(css("main"), 0.0, distance)
      wait(500ms)
      tab.press("enter")
      wait(500ms)
      if not shows_heading(tab, width, height) { hidden.push((width, height, distance)) }
    }
  }

  expect hidden == []
}

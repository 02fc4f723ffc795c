import test_tabs { css, open_tab }
import ../page_steps { figures, figures_and_due, open_after, open_offers, teachers }
import ../rules/sample_games { recorded_until, three_branches, years }

with test_tabs

test "opening a branch compares the applicants, and hires the one that's chosen" {
  tab = open_tab("/")
  tab.click("Plum Ford")
  tab.click("Open a branch · 132")
  expect tab.texts(css(".offer .outcome")) == ["faithful", "gingery", "meaty"]
  expect tab.texts(css(".offer:nth-child(2) :is(h3, .note, strong)")) == [
    "Dai stays through year 16",
    "Big thumbs: 12% more ginger",
    "+129 a year",
    "+91 from locals, +38 from travelers",
  ]
  tab.double_click("Hire Dai for 132")
  expect tab.count(css("dialog")) == 0
  expect figures_and_due(tab) == ["1 of 30", "68", "0", "+191"]
}

test "leaving the dialog costs nothing" {
  tab = open_tab("/")
  tab.click("Plum Ford")
  tab.click("Open a branch · 132")
  if each(true, false) { tab.click("Not now") } else { tab.press("escape") }
  expect tab.count(css("dialog")) == 0
  expect figures_and_due(tab) == ["1 of 30", "200", "0", "+100"]
}

test "an offer that can't be taken says why" {
  tab = open_after([:hire(:plum_ford, 1, 0)])
  tab.click("Bell Hill")
  tab.click("Open a branch · 308")
  expect tab.is_disabled("Hire Wen for 308")
  expect tab.texts(css(".refusal"))[0] == "Dai is busy until next year."
  tab.click("Not now")
  tab.click("End the year")
  tab.click("Open a branch · 308")
  expect tab.texts(css(".refusal"))[0] == "You need 49 more coins."
}

test "a visit home takes out the teacher's drift, and leaves the cook's own" {
  tab = open_after(three_branches)
  tab.click("Bell Hill")
  tab.click("Visit home · 60")
  expect tab.has_text(css(".terms"), "Min stays through year 14.")
  expect tab.texts(css(".forecast > *"))
    == ["Worth +83", "+17 a year", "+24 from locals, −7 from travelers"]
  tab.click("Learn from Grandmother for 60")
  expect tab.texts(css(".bars b")) == ["+23", "−3", "0", "−1"]
  expect tab.is_visible("Grandmother → Min")

  // The fare comes out of a purse of 497, and a fortune of 737.
  expect figures(tab) == ["4 of 30", "437", "677"]
}

test "retraining offers no descendant as a teacher" {
  tab = open_after(three_branches)
  tab.click("Plum Ford")
  expect tab.texts(css(".errands button")) == ["Visit home · 30", "Take an apprentice · 100"]
}

test "a former pupil can retrain their teacher" {
  tab = open_after(three_branches + [:visit_home(:bell_hill), :end_year])
  tab.click("Plum Ford")
  tab.click("Retrain · 200")
  tab.click("Learn from Min for 200")
  expect tab.texts(css(".bars b")) == ["+23", "−3", "+12", "+1"]
  expect tab.is_visible("Grandmother → Min → Dai")
  expect figures(tab) == ["5 of 30", "587", "827"]
}

test "a successor learns from whichever teacher is chosen" {
  tab = open_after(three_branches + years(11))
  (teacher, line) = each(("Min", "Grandmother → Dai → Min"), ("Dai", "Grandmother → Dai"))
  tab.click("Bell Hill")
  tab.click("Hire a successor · 60")
  tab.click("Taught by {teacher}")
  name = tab.texts(css(".offer h3"))[0].cut(' ').0
  tab.click(css(".offer:first-child button"))
  expect tab.is_visible("{line} → {name}")
}

test "an offer follows a move that's made in another tab" {
  (first, second) = (open_tab("/"), open_tab("/"))
  for tab in [first, second] {
    tab.click("Plum Ford")
    tab.click("Open a branch · 132")
  }

  first.click("Hire Dai for 132")
  expect second.texts(css(".refusal"))[0] == "That branch already has a cook."
}

test "the best teacher for a retraining comes first" {
  tab = open_after(three_branches + [:hire(:tea_steps, 0, 0), :end_year])
  tab.click("Tea Steps")
  tab.click("Retrain · 200")
  worths = tab.texts(css(".forecast strong"))
    .filter_map(text => text.replace("Worth ", "").replace("−", "-").to_int())
  expect worths.size == 2 and worths[0] > worths[1]
}

test "hiring starts with a teacher who is free" {
  tab = open_after([:hire(:tea_steps, 2, 0), :end_year, :end_year, :hire(:plum_ford, 0, 0)])
  tab.click("Reed Mill")
  tab.click("Open a branch · 396")
  expect tab.texts(css(".teachers small")) == ["busy", "Tea Steps"]
  expect tab.attribute("Taught by Tao", "aria-pressed") == "true"
}

test "an offer's bars show the recipe that the lesson gives" {
  tab = open_after(three_branches)
  tab.click("Bell Hill")
  tab.click("Visit home · 60")
  expect tab.texts(css(".offer .bars b")) == ["+23", "−3", "0", "−1"]
}

test "an applicant only stays to the end if they'll cook in year 30" {
  tab = open_after(three_branches + years(13))
  tab.click("Bell Hill")
  tab.click("Hire a successor · 60")
  expect tab.texts(css(".offer h3"))
    == ["Bao stays to the end", "Qing stays through year 26", "Lu stays through year 29"]

  // In year 18, the three would stay for 13, 15 and 10 years.
  tab.click("Not now")
  tab.click("End the year")
  tab.click("Hire a successor · 60")
  expect tab.texts(css(".offer h3"))
    == ["Qing stays to the end", "Min II stays to the end", "Bao stays through year 27"]
}

test "offers are withdrawn when another tab undoes the hire that they depend on" {
  (first, second) = (open_after([:hire(:plum_ford, 1, 0)]), open_tab("/"))
  (town, errand) = each(("Plum Ford", "Visit home · 30"), ("Bell Hill", "Open a branch · 308"))
  second.click(town)
  second.click(errand)
  expect second.count(css(".offer")) > 0
  first.click("Undo")
  expect second.count(css(".offer")) == 0
  second.click("Not now")
  expect figures(second) == ["1 of 30", "200", "0"]
}

test "a dialog that the game's end put away doesn't come back in the next game" {
  (first, second) = (open_after(three_branches + years(26)), open_tab("/"))
  second.click("Plum Ford")
  second.click("Hire a successor · 60")
  first.click("End the year")
  expect second.count(css("dialog")) == 0
  first.click("New game")
  first.click("Start")
  expect second.count(css("dialog")) == 0
}

test "a teacher's button shows the best figure among their cards, if any has one" {
  (year, town, errand, expected) = each(
    (18, Town.heron_port, "Take", "Shu −71, Gang +34, Jie +95"),
    (25, Town.lantern_city, "Hire", "Gang +585, Qing +598, Ting +506, Lei +513, Shu +543"),
    (30, Town.heron_port, "Hire", "Shu +199, Kai +221, Jun II +101, Shu II +222"),
    (1, Town.old_well, "Take", "Grandmother"),
  )
  tab = open_after(recorded_until(year))
  open_offers(tab, town, errand)
  expect teachers(tab, with_figures: true).join(", ") == expected
}

test "a teacher who is busy has a figure all the same" {
  tab = open_after([:hire(:plum_ford, 1, 0)])
  open_offers(tab, :bell_hill, "Open a branch")
  yearly = tab.texts(css(".forecast strong")).filter_map(text => text.cut(' ').0.to_int())
  expect yearly.size == 3 and tab.texts(css(".teachers small")) == ["busy"]
  expect teachers(tab, with_figures: true) == ["Dai +{yearly.max() else 0}"]
}

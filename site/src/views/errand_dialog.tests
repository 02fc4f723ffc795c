import test_tabs { css, open_tab }
import ../page_steps {
  figures, figures_and_due, open_after, open_offers, take_apprentice, teachers,
}
import ../rules/sample_games { recorded_until, three_branches, years }

with test_tabs

test "opening a branch compares the applicants, and hires the one that's chosen" {
  tab = open_tab("/")
  tab.click("Plum Ford")
  tab.click("Open a branch · 132")
  expect tab.texts(css(".offer .outcome")) == ["faithful", "gingery", "meaty"]
  expect tab.texts(css(".offer:nth-child(2) :is(h3, .note, strong)")) == [
    "Dai stays through year 16",
    "Big thumbs: 12% more ginger",
    "+129 a year",
    "+91 from locals, +38 from travelers",
  ]
  tab.double_click("Hire Dai for 132")
  expect tab.count(css("dialog")) == 0
  expect figures_and_due(tab) == ["1 of 30", "68", "0", "+191"]
}

test "leaving the dialog costs nothing" {
  tab = open_tab("/")
  tab.click("Plum Ford")
  tab.click("Open a branch · 132")
  if each(true, false) { tab.click("Not now") } else { tab.press("escape") }
  expect tab.count(css("dialog")) == 0
  expect figures_and_due(tab) == ["1 of 30", "200", "0", "+100"]
}

test "an offer that can't be taken says why" {
  tab = open_after([:hire(:plum_ford, 1, 0)])
  tab.click("Bell Hill")
  tab.click("Open a branch · 308")
  expect tab.is_disabled("Hire Wen for 308")
  expect tab.texts(css(".refusal"))[0] == "Dai is busy until next year."
  tab.click("Not now")
  tab.click("End the year")
  tab.click("Open a branch · 308")
  expect tab.texts(css(".refusal"))[0] == "You need 49 more coins."
}

test "a purse that's one coin short can't hire" {
  tab = open_tab("/")
  open_offers(tab, :plum_ford, "Open a branch")
  tab.click("Hire Ming for 132")
  for _ in 0..2 { tab.click("End the year") }
  open_offers(tab, :reed_mill, "Open a branch")
  tab.click("Taught by Grandmother")
  tab.click("Hire Na for 264")
  tab.click("End the year")
  expect figures(tab) == ["4 of 30", "329", "525"]
  open_offers(tab, :tea_steps, "Open a branch")
  expect tab.texts(css(".offer button:disabled")).count(label => label.ends_with(" for 330")) == 3
  expect tab.texts(css(".refusal")) == List.filled(3, "You need 1 more coin.")
}

test "each dialog has its heading, and explains either a worth or its teachers' figures" {
  set_time_limit(120s)
  (errand, heading) = each(
    ("Visit home", "A visit home"),
    ("Retrain", "Who will retrain the cook in Heron Port?"),
    ("Take an apprentice", "Who will be the apprentice in Heron Port?"),
    ("Hand over", "Handing over the stove"),
  )
  tab = open_after(recorded_until(18))
  if errand == "Hand over" { take_apprentice(tab, :heron_port, "Cai II", "Jie") }
  open_offers(tab, :heron_port, errand)
  expect tab.texts(css("dialog h2")) == [heading]
  has_teachers = errand == "Take an apprentice"
  expect tab.has_text(css("dialog"), "A teacher's figure is the best on their cards.")
    == has_teachers
  expect tab.has_text(
    css("dialog"),
    "Shu stays through year 29. Worth is the change in your final fortune, after the price.",
  ) != has_teachers
}

test "a hire's dialog says that others will apply, and what the town likes" {
  tab = open_after(recorded_until(18))
  open_offers(tab, :salt_marsh, "Open a branch")
  expect tab.has_text(
    css("dialog"),
    "Three others will apply next year. Salt Marsh likes it mild (◆).",
  )
}

test "the dialog for staying on has no teachers, and no note on figures" {
  tab = open_after(recorded_until(24))
  open_offers(tab, :lantern_city, "Ask to stay")
  expect tab.texts(css("dialog h2")) == ["Asking the cook to stay"]
  expect tab.count(css(".teachers, .terms")) == 0
  expect tab.texts(css("dialog footer .note")) == ["Each cook agrees only once."]
}

test "in the last year, a dialog's foot doesn't speak of yearly figures" {
  tab = open_after(recorded_until(30))
  open_offers(tab, :heron_port, "Hire a successor")
  expect tab.texts(css("dialog footer .note"))
    == ["Figures are for the whole chain. A teacher's figure is the best on their cards."]
}

test "a visit home takes out the teacher's drift, and leaves the cook's own" {
  tab = open_after(three_branches)
  tab.click("Bell Hill")
  tab.click("Visit home · 60")
  expect tab.has_text(css(".terms"), "Min stays through year 14.")
  expect tab.texts(css(".forecast > *"))
    == ["Worth +83", "+17 a year", "+24 from locals, −7 from travelers"]
  tab.click("Learn from Grandmother for 60")
  expect tab.texts(css(".bars b")) == ["+23", "−3", "0", "−1"]
  expect tab.is_visible("Grandmother → Min")

  // The fare comes out of a purse of 497, and a fortune of 737.
  expect figures(tab) == ["4 of 30", "437", "677"]
}

test "retraining offers no descendant as a teacher" {
  tab = open_after(three_branches)
  tab.click("Plum Ford")
  expect tab.texts(css(".errands button")) == ["Visit home · 30", "Take an apprentice · 100"]
}

test "a former pupil can retrain their teacher" {
  tab = open_after(three_branches + [:visit_home(:bell_hill), :end_year])
  tab.click("Plum Ford")
  tab.click("Retrain · 200")
  tab.click("Learn from Min for 200")
  expect tab.texts(css(".bars b")) == ["+23", "−3", "+12", "+1"]
  expect tab.is_visible("Grandmother → Min → Dai")
  expect figures(tab) == ["5 of 30", "587", "827"]
}

test "a successor learns from whichever teacher is chosen" {
  tab = open_after(three_branches + years(11))
  (teacher, line) = each(("Min", "Grandmother → Dai → Min"), ("Dai", "Grandmother → Dai"))
  tab.click("Bell Hill")
  tab.click("Hire a successor · 60")
  tab.click("Taught by {teacher}")
  name = tab.texts(css(".offer h3"))[0].cut(' ').0
  tab.click(css(".offer:first-child button"))
  expect tab.is_visible("{line} → {name}")
}

test "an offer follows a move that's made in another tab" {
  (first, second) = (open_tab("/"), open_tab("/"))
  for tab in [first, second] {
    tab.click("Plum Ford")
    tab.click("Open a branch · 132")
  }

  first.click("Hire Dai for 132")
  expect second.texts(css(".refusal"))[0] == "That branch already has a cook."
}

test "the best teacher for a retraining comes first" {
  tab = open_after(three_branches + [:hire(:tea_steps, 0, 0), :end_year])
  tab.click("Tea Steps")
  tab.click("Retrain · 200")
  worths = tab.texts(css(".forecast strong"))
    .filter_map(text => text.replace("Worth ", "").replace("−", "-").to_int())
  expect worths.size == 2 and worths[0] > worths[1]
}

test "hiring starts with a teacher who is free" {
  tab = open_after([:hire(:tea_steps, 2, 0), :end_year, :end_year, :hire(:plum_ford, 0, 0)])
  tab.click("Reed Mill")
  tab.click("Open a branch · 396")
  expect tab.texts(css(".teachers small")) == ["busy", "Tea Steps"]
  expect tab.attribute("Taught by Tao", "aria-pressed") == "true"
}

test "an offer's bars show the recipe that the lesson gives" {
  tab = open_after(three_branches)
  tab.click("Bell Hill")
  tab.click("Visit home · 60")
  expect tab.texts(css(".offer .bars b")) == ["+23", "−3", "0", "−1"]
}

test "an applicant only stays to the end if they'll cook in year 30" {
  tab = open_after(three_branches + years(13))
  tab.click("Bell Hill")
  tab.click("Hire a successor · 60")
  expect tab.texts(css(".offer h3"))
    == ["Bao stays to the end", "Qing stays through year 26", "Lu stays through year 29"]

  // In year 18, the three would stay for 13, 15 and 10 years.
  tab.click("Not now")
  tab.click("End the year")
  tab.click("Hire a successor · 60")
  expect tab.texts(css(".offer h3"))
    == ["Qing stays to the end", "Min II stays to the end", "Bao stays through year 27"]
}

test "offers are withdrawn when another tab undoes the hire that they depend on" {
  (first, second) = (open_after([:hire(:plum_ford, 1, 0)]), open_tab("/"))
  (town, errand) = each(("Plum Ford", "Visit home · 30"), ("Bell Hill", "Open a branch · 308"))
  second.click(town)
  second.click(errand)
  expect second.count(css(".offer")) > 0
  first.click("Undo")
  expect second.count(css(".offer")) == 0
  second.click("Not now")
  expect figures(second) == ["1 of 30", "200", "0"]
}

test "a dialog that the game's end put away doesn't come back in the next game" {
  (first, second) = (open_after(three_branches + years(26)), open_tab("/"))
  second.click("Plum Ford")
  second.click("Hire a successor · 60")
  first.click("End the year")
  expect second.count(css("dialog")) == 0
  first.click("New game")
  first.click("Start")
  expect second.count(css("dialog")) == 0
}

test "a teacher's button shows the best figure among their cards, if any has one" {
  (year, town, errand, expected) = each(
    (18, Town.heron_port, "Take", "Shu −71, Gang +34, Jie +95"),
    (25, Town.lantern_city, "Hire", "Gang +585, Qing +598, Ting +506, Lei +513, Shu +543"),
    (30, Town.heron_port, "Hire", "Shu +199, Kai +221, Jun II +101, Shu II +222"),
    (1, Town.old_well, "Take", "Grandmother"),
  )
  tab = open_after(recorded_until(year))
  open_offers(tab, town, errand)
  expect teachers(tab, with_figures: true).join(", ") == expected
}

test "a teacher who is busy has a figure all the same" {
  tab = open_after([:hire(:plum_ford, 1, 0)])
  open_offers(tab, :bell_hill, "Open a branch")
  yearly = tab.texts(css(".forecast strong")).filter_map(text => text.cut(' ').0.to_int())
  expect yearly.size == 3 and tab.texts(css(".teachers small")) == ["busy"]
  expect teachers(tab, with_figures: true) == ["Dai +{yearly.max() else 0}"]
}

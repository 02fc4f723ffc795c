// Asking a cook to stay on, as a player does it on the page.
import test_tabs { BrowserTab, css, open_tab }
import ./rules/moves { Move }
import ./rules/towns { Town }
import ./page_steps {
  errands, figures, figures_and_due, only_end_the_years, open_after, open_offers, retraining_worth,
  take_apprentice, warnings,
}
import ./rules/sample_games { recorded_until, years }

with test_tabs

fn ask_to_stay(tab: BrowserTab, town: Town) {
  open_offers(tab, town, "Ask to stay")
  tab.click(css(".offer button"))
}

fn offers_to_stay(tab: BrowserTab, town: Town) -> Bool {
  errands(tab, town).any(label => label.starts_with("Ask to stay"))
}

fn towns_offering(tab: BrowserTab) -> List<Town> {
  Town.all.filter(town => offers_to_stay(tab, town))
}

test "the dialog shows the cook's dumpling, their new years and the price, and no figures" {
  tab = open_after(recorded_until(24))
  tab.click("Lantern City")
  bars = tab.texts(css("#town-panel .bars b"))
  color = tab.attribute(css(".cook .dumpling > :first-child"), "fill")
  tab.click("Ask to stay · 90")
  expect tab.texts(css(".offer :is(h3, button)"))
    == ["Gang would stay through year 27", "Keep Gang for 90"]
  expect tab.texts(css(".offer .bars b")) == bars
  expect tab.attribute(css(".offer .dumpling > :first-child"), "fill") == color
  for words in ["Worth", "a year", "Yearly", "this year"] {
    expect not tab.has_text(css("dialog"), words)
  }
}

test "a bonus comes out of the purse and the fortune, ends the warning, and can be undone" {
  tab = open_after(recorded_until(24))
  tab.click("Lantern City")
  before = tab.screen()
  expect figures_and_due(tab) == ["24 of 30", "14,388", "27,528", "+3,209"]
  ask_to_stay(tab, :lantern_city)
  expect figures_and_due(tab) == ["24 of 30", "14,298", "27,438", "+3,209"]
  expect tab.texts(css(".cook h3")) == ["Gang through year 27"]
  expect warnings(tab) == ["Tea Steps", "Three Bridges", "Kiln Town"]
  expect tab.texts(css(".news")) == [
    "The cooks in Tea Steps, Three Bridges and Kiln Town retire after this year, with no apprentices.",
  ]
  expect not offers_to_stay(tab, :lantern_city)

  tab.click("Undo")
  expect tab.screen() == before
  ask_to_stay(tab, :lantern_city)
  expect tab.texts(css(".cook h3")) == ["Gang through year 27"]
}

// The verdict's deductions and fortune, and what Gang earned.
fn gangs_ending(tab: BrowserTab) -> List<Text> {
  cards = tab.texts(css(".place-card text"))
  at = cards.find("Gang") else panic("Gang is in the tasting")
  tab.texts(css(".sums dd"))[2..] + [cards[at + 1]]
}

test "a cook who stays on outlasts a reload, and isn't asked again in their new last year" {
  set_time_limit(120s)
  tab = open_after(recorded_until(24))
  ask_to_stay(tab, :lantern_city)
  tab.click("End the year")
  tab.reload()
  expect tab.texts(css("#town-lantern_city .tag, .due")) == ["+2,422", "Gang +483"]
  for _ in 25..27 { tab.click("End the year") }
  tab.reload()
  expect warnings(tab) == ["Lantern City", "Salt Marsh"] and towns_offering(tab) == [:salt_marsh]
  tab.click("End the year")
  expect tab.texts(css(".shuttered .name")).has("Lantern City")
  expect gangs_ending(only_end_the_years(tab)) == ["1,820", "39,345", "5,800"]
  expect gangs_ending(open_after(recorded_until(24) + years(7))) == ["1,730", "37,446", "4,471"]
}

test "a cook who has been asked can still be retrained, for a worth that counts their new years" {
  set_time_limit(120s)
  tab = open_after(recorded_until(24))
  expect retraining_worth(tab, :lantern_city, "Jie") == ["Worth −187"]
  ask_to_stay(tab, :lantern_city)
  expect retraining_worth(tab, :lantern_city, "Jie") == ["Worth −156"]
}

test "both people at a lesson can be asked to stay" {
  tab = open_after(recorded_until(24))
  open_offers(tab, :lantern_city, "Retrain")
  tab.click("Learn from Jie for 200")
  ask_to_stay(tab, :lantern_city)
  ask_to_stay(tab, :kiln_town)
  expect figures(tab) == ["24 of 30", "14,008", "27,148"]
}

test "near the end, a cook stays to the end for less" {
  set_time_limit(120s)
  (year, town, name, price, fortune): (Int, Town, Text, Int, Text) =
    each((28, :pine_fort, "Lei", 60, "47,446"), (29, :heron_port, "Shu", 30, "48,113"))
  tab = open_after(recorded_until(year))
  tab.click(town.label)
  tab.click("Ask to stay · {price}")
  expect tab.texts(css(".offer h3")) == ["{name} would stay to the end"]
  tab.click("Keep {name} for {price}")
  expect tab.texts(css(".cook h3")) == ["{name} to the end"]

  ended = only_end_the_years(tab)
  expect ended.texts(css(".total dd")) == [fortune]
  ended.click("Valley")
  expect ended.texts(css("#town-{town.name} .tag"))[0].starts_with("{name} +")
}

test "the dialog opens with a short purse, and says how short" {
  tab = open_after(recorded_until(14) + [:retrain(:pine_fort, 5), :hire(:kiln_town, 1, 6)])
  expect figures(tab)[1] == "234"
  open_offers(tab, :tea_steps, "Retrain")
  tab.click("Learn from Dai for 200")
  tab.click("Ask to stay · 90")
  expect tab.is_disabled("Keep Long for 90")
  expect tab.texts(css(".refusal")) == ["You need 56 more coins."]
  tab.click("Not now")
  tab.click("Undo")
  ask_to_stay(tab, :tea_steps)
  expect figures(tab)[1] == "144"
  expect tab.texts(css(".cook h3")) == ["Long through year 17"]
}

test "nobody is asked before or after their last year, nor Grandmother, nor anyone in year 30" {
  set_time_limit(120s)
  expect towns_offering(open_after(recorded_until(each(20, 23, 25, 30)))) == []
}

test "the dialog and the panel say how long an apprentice has to wait" {
  tab = open_after(recorded_until(24))
  take_apprentice(tab, :lantern_city, "Mei", "Ting")
  tab.click("Ask to stay · 90")
  expect tab.texts(css(".falls-free"))
    == ["Mei, the apprentice, stays to the end and would wait until year 28."]
  tab.click("Keep Gang for 90")
  expect tab.texts(css("#town-panel .apprentice .note")) == ["Has the stove from year 28"]
  expect errands(tab, :lantern_city) == ["Retrain · 200", "Hand over the stove · 80"]
}

test "the dialog says when only a handover would give the apprentice the stove" {
  tab = open_after(recorded_until(22) + [:take_apprentice(:salt_marsh, 0, 16)] + years(5))
  open_offers(tab, :salt_marsh, "Ask to stay")
  expect tab.texts(css(".falls-free"))
    == ["An, the apprentice, stays to the end and would only have the stove if it's handed over."]
  tab.click("Keep Feng for 90")
  expect tab.texts(css("#town-panel .apprentice .note"))
    == ["Only has the stove if it's handed over"]
}

test "the dialog says why a cook can't outstay their apprentice" {
  tab = open_after(recorded_until(17) + [:take_apprentice(:lantern_city, 1, 7)] + years(7))
  open_offers(tab, :lantern_city, "Ask to stay")
  expect tab.is_disabled("Keep Gang for 90")
  expect tab.texts(css(".falls-free, .refusal")) == [
    "Long II, the apprentice, stays through year 27 and would wait until year 28.",
    "Their apprentice would leave before having the stove.",
  ]
}

test "the offer is withdrawn when another tab takes it, or lets the cook retire" {
  (first, second) = (open_after(recorded_until(24)), open_tab("/"))
  open_offers(second, :lantern_city, "Ask to stay")
  expect second.count(css(".offer")) == 1
  if each(true, false) { ask_to_stay(first, :lantern_city) } else { first.click("End the year") }
  expect second.count(css(".offer")) == 0
}

test "the verdict's sums count a bonus as soon as it's paid, and say so" {
  tab = open_after(recorded_until(24) + [:stay_on(:lantern_city)])
  tab.click("Tasting chart")
  expect tab.texts(css(".sums :is(dt, dd)"))[4..] == [
    "Less visits, retraining, apprentices, pensions and bonuses",
    "1,820",
    "Your fortune",
    "27,438",
  ]
}

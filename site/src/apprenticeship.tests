// Raising a successor, as a player does it on the page.
import test_tabs { css, open_tab }
import ./rules/flavor { Flavor }
import ./rules/towns { Town }
import ./page_steps {
  errands, figures_and_due, only_end_the_years, open_after, open_offers, retraining_worth,
  take_apprentice, teachers, warnings,
}
import ./rules/sample_games { recorded_until, three_branches, years }

with test_tabs

test "an apprentice's card compares them with today's cook, unless they'd leave too soon" {
  tab = open_after(recorded_until(18))
  open_offers(tab, :heron_port, "Take an apprentice")
  tab.click("Taught by Jie")
  expect tab.texts(css(".offer h3"))
    == ["Dong stays through year 29", "Cai II stays to the end", "Bao stays through year 29"]
  expect tab.texts(css(".refusal")) == List.filled(2, "They would leave too soon.")
  expect tab.is_disabled("Take Dong for 100") and tab.is_disabled("Take Bao for 100")
  expect tab.texts(css(".forecast > *")) == ["+95 a year", "+53 from locals, +42 from travelers"]
  expect tab.texts(css(".offer:nth-child(2) .bars b")) == ["+1", "0", "+3", "−1"]
  expect tab.texts(css(".offer:nth-child(2) .falls-free")) == ["The stove falls free in year 30."]
  expect tab.count(css("dialog :is(.gain, .loss)")) == 0
}

test "an apprentice comes out of the purse and the fortune, and can be undone" {
  tab = open_after(recorded_until(18))
  tab.click("Heron Port")
  before = tab.screen()
  expect figures_and_due(tab) == ["18 of 30", "3,379", "14,403", "+1,794"]
  take_apprentice(tab, :heron_port, "Cai II", "Jie")
  expect figures_and_due(tab) == ["18 of 30", "3,279", "14,303", "+1,794"]
  expect not errands(tab, :heron_port).has("Take an apprentice · 100")
  tab.click("Undo")
  expect tab.screen() == before and errands(tab, :heron_port).has("Take an apprentice · 100")
}

test "an apprentice is offered even when all three applicants would leave too soon" {
  tab = open_tab("/")
  tab.click("Take an apprentice · 100")
  expect tab.texts(css(".offer button:disabled"))
    == ["Shu", "Yi", "Ning"].map(it => "Take {it} for 100")
  expect tab.texts(css(".refusal")) == List.filled(3, "They would leave too soon.")
  expect tab.count(css(".forecast > *")) == 0
}

test "an apprentice who waits on a teacher's time has figures as if it were allowed" {
  tab = open_after(recorded_until(18) + [:visit_home(:kiln_town)])
  open_offers(tab, :heron_port, "Take an apprentice")
  tab.click("Taught by Jie")
  expect tab.texts(css(".refusal"))[..2]
    == ["They would leave too soon.", "Jie is busy until next year."]
  expect tab.count(css(".forecast > *")) == 2
    and tab.count(css(".offer:nth-child(2) .forecast > *")) == 2
}

test "Grandmother's apprentice has the stove in year 21" {
  tab = open_after(recorded_until(10))
  open_offers(tab, :old_well, "Take an apprentice")
  tab.click("Taught by Grandmother")
  expect tab.texts(css(".offer h3")).has("Peng stays through year 20")
    and tab.is_disabled("Take Peng for 100")
  expect tab.texts(css(".offer h3")).has("Wei stays through year 25")
  expect tab.texts(css(".forecast > *")).has("−79 a year")
  tab.click("Take Wei for 100")
  for _ in 10..=20 {
    expect errands(tab, :old_well) == []
    tab.click("End the year")
  }

  expect tab.texts(css("#town-old_well .tag, .due")) == ["+129", "Wei +65"]
}

test "a stove that never falls free takes an apprentice in year 29, and none does in year 30" {
  tab = open_after(recorded_until(29))
  open_offers(tab, :tea_steps, "Take an apprentice")
  tab.click("Taught by Qiu")
  expect tab.count(css(".falls-free")) == 0 and tab.texts(css(".forecast > *")).has("+77 a year")
  tab.click("Take Hui II for 100")
  tab.click("End the year")
  for town in Town.all {
    expect not errands(tab, town).has("Take an apprentice · 100")
  }
}

test "an apprentice's card follows a move that's made in another tab" {
  (first, second) = (open_after(recorded_until(18)), open_tab("/"))
  open_offers(second, :heron_port, "Take an apprentice")
  take_apprentice(first, :heron_port, "Cai II", "Jie")
  expect second.texts(css(".refusal"))[1] == "That branch already has an apprentice."
  expect second.count(css(".offer button:enabled")) == 0
}

test "apprenticeships are withdrawn when the cook retires in another tab" {
  (first, second) = (open_after(recorded_until(24)), open_tab("/"))
  open_offers(second, :lantern_city, "Take an apprentice")
  expect second.count(css(".offer")) == 3
  first.click("End the year")
  expect second.count(css(".offer")) == 0
}

test "a handover waits for the apprentice's time, and shows its figures as if it were allowed" {
  tab = open_after(recorded_until(18))
  take_apprentice(tab, :heron_port, "Cai II", "Jie")
  tab.click("Hand over the stove · 240")
  expect tab.is_disabled("Hand over to Cai II for 240")
  expect tab.texts(css(".forecast strong, .refusal"))
    == ["Worth +834", "Cai II is busy until next year."]
}

test "an apprentice outlasts a reload, and only teaches once they've been handed the stove" {
  set_time_limit(120s)
  tab = open_after(recorded_until(18))
  take_apprentice(tab, :heron_port, "Cai II", "Jie")
  tab.click("End the year")
  tab.reload()
  open_offers(tab, :salt_marsh, "Open a branch")
  expect teachers(tab) == ["Song", "Shu"]
  tab.press("escape")
  open_offers(tab, :pine_fort, "Retrain")
  expect tab.has_text(css("dialog"), "Learn from Shu") and not tab.has_text(css("dialog"), "Cai II")
  tab.press("escape")

  open_offers(tab, :heron_port, "Hand over the stove")
  expect tab.texts(css(".forecast > *"))
    == ["Worth +759", "+95 a year", "+53 from locals, +42 from travelers"]
  expect tab.texts(css(".offer :is(.gain, .loss), .due")) == ["+1,591", "Worth +759"]
  tab.click("Hand over to Cai II for 220")
  expect tab.texts(css(".due")) == ["+1,678"]
  open_offers(tab, :salt_marsh, "Open a branch")
  expect teachers(tab) == ["Song", "Cai II"]
  expect tab.texts(css(".teachers small"))[1] == "busy"
  tab.press("escape")

  is_undone = each(false, true)
  if is_undone {
    tab.click("Undo")
    expect tab.texts(css(".due")) == ["+1,591"]
  }

  expect only_end_the_years(tab).texts(css(".total dd"))
    == [if is_undone { "27,344" } else { "28,103" }]
}

test "a handover in the last year has no yearly figure, and the verdict counts its pension" {
  set_time_limit(120s)
  tab = open_after(recorded_until(29))
  take_apprentice(tab, :tea_steps, "Hui II", "Qiu")
  tab.click("End the year")
  tab.click("Hand over the stove · 20")
  expect tab.texts(css(".forecast > *")) == ["Worth +45"]
  expect not tab.screen().contains("next year")
  (choice, deductions, fortune, cook, earned) = each(
    ("Hand over to Hui II for 20", "1,850", "47,727", "Hui II", "187"),
    ("Not now", "1,830", "47,682", "Qiu", "0"),
  )
  tab.click(choice)
  tab.click("End the year")
  expect tab.texts(css(".sums dt"))[2]
    == "Less visits, retraining, apprentices, pensions and bonuses"
  expect tab.texts(css(".sums dd"))[2..] == [deductions, fortune]
  cards = tab.texts(css(".place-card text"))
  expect cards[cards.size - 2..] == ["Hui II", earned]
  tab.click("Valley")
  expect tab.texts(css("#town-tea_steps .tag"))[0].starts_with("{cook} +")
}

test "a handover that two tabs have open is only paid for once" {
  (first, second) = (open_after(recorded_until(18)), open_tab("/"))
  take_apprentice(first, :heron_port, "Cai II", "Jie")
  first.click("End the year")
  for tab in [first, second] { open_offers(tab, :heron_port, "Hand over the stove") }
  expect second.count(css(".offer")) == 1
  first.click("Hand over to Cai II for 220")
  expect second.count(css(".offer")) == 0
}

test "the panel, the map, the tree and the table show an apprentice until they have the stove" {
  tab = open_after(recorded_until(18))
  take_apprentice(tab, :heron_port, "Cai II", "Jie")
  tab.click("End the year")
  expect tab.texts(css("#town-panel .apprentice :is(h3, p)")) == [
    "Cai II apprentice, stays to the end",
    "Taught by Jie, and makes it faithful",
    "Has the stove from year 30",
  ]
  expect tab.attribute(css("#town-panel .apprentice .dumpling > :first-child"), "fill")
    == Flavor.faithful.color
  expect tab.texts(css(".town:has(.apprentice) :is(.name, .badge)")) == ["Heron Port", "apprentice"]
  tab.click("Family tree")
  expect tab.texts(css(".place .apprentice text")) == ["Cai II", "apprentice"]
  expect not tab.texts(css(".retired .name")).has("Cai II")
  tab.click("Tasting chart")
  tab.click("Coins earned")
  expect tab.texts(css("td")).filter(text => text.contains("apprentice")) == ["Cai II (apprentice)"]

  tab.click("Valley")
  open_offers(tab, :heron_port, "Hand over the stove")
  tab.click("Hand over to Cai II for 220")
  expect tab.texts(css(".cook h3")) == ["Cai II to the end"]
  for picture in ["Valley", "Tasting chart", "Family tree"] {
    tab.click(picture)
    expect tab.count(css(".apprentice")) == 0 and not tab.screen().contains("(apprentice)")
  }

  expect tab.texts(css(".retired .name")).has("Shu")
}

test "an apprentice who has never served is in the tasting, and can win an honor" {
  tab = open_after(years(19))
  open_offers(tab, :old_well, "Take an apprentice")
  tab.click(css(".offer:first-child button"))
  name = tab.texts(css(".apprentice h3"))[0].cut(' ').0
  tab.click("Tasting chart")
  expect tab.texts(css(".award p"))[0] == "{name} of Old Well, 0 coins"
  expect tab.texts(css(".place-card text")) == [name, "0"]
}

test "the panel says when only a handover would give an apprentice the stove" {
  tab = open_after(recorded_until(29))
  take_apprentice(tab, :tea_steps, "Hui II", "Qiu")
  expect tab.texts(css(".apprentice .note")) == ["Only has the stove if it's handed over"]
  ended = only_end_the_years(tab)
  ended.click("Valley")
  expect errands(ended, :tea_steps) == [] and ended.count(css(".apprentice .note")) == 0
  expect ended.texts(css(".apprentice h3")) == ["Hui II apprentice, stays to the end"]
}

test "the map and the news warn of each retirement that no apprentice covers" {
  set_time_limit(120s)
  tab = open_after(recorded_until(24))
  expect warnings(tab) == ["Tea Steps", "Three Bridges", "Lantern City", "Kiln Town"]
  expect tab.texts(css(".news")) == [
    "The cooks in Tea Steps, Three Bridges, Lantern City and Kiln Town retire after this year, with no apprentices.",
  ]
  expect retraining_worth(tab, :bell_hill, "Hong") == ["Worth −361"]

  open_offers(tab, :lantern_city, "Take an apprentice")
  tab.click("Taught by Ting")
  expect tab.texts(css(".forecast > *")).has("−145 a year")
  tab.click("Take Mei for 100")
  expect warnings(tab) == ["Tea Steps", "Three Bridges", "Kiln Town"]
  expect tab.texts(css(".news")) == [
    "The cooks in Tea Steps, Three Bridges and Kiln Town retire after this year, with no apprentices.",
  ]
  expect retraining_worth(tab, :bell_hill, "Hong") == ["Worth −489"]

  tab.click("End the year")
  expect tab.texts(css("#town-lantern_city .tag, .due")) == ["+2,305", "Mei +366"]
  expect tab.texts(css(".shuttered .name")) == ["Tea Steps", "Three Bridges", "Kiln Town"]
}

test "a retirement is warned of in year 29, and none is in year 30" {
  tab = open_after(recorded_until(29))
  expect warnings(tab).has("Heron Port") and tab.has_text(css(".news"), "Heron Port retire")

  // Qing, who is hired in year 18, stays for 13 years.
  last = open_after(three_branches + years(14) + [:hire(:bell_hill, 0, 2)] + years(12))
  expect last.texts(css("#town-bell_hill .tag"))[0].starts_with("Qing +")
  expect warnings(last) == [] and not last.has_text(css(".news"), "retire")
}

// Raising a successor, as a player does it on the page.
import test_tabs { BrowserTab, css, open_tab }
import ./rules/towns { Town }
import ./visits { open_after, open_offers, recorded_until }

with test_tabs

fn take_apprentice(tab: BrowserTab, town: Town, name: Str, teacher: Str) {
  open_offers(tab, town, "Take an apprentice")
  tab.click("Taught by {teacher}")
  tab.click("Take {name} for 100")
}

fn errands(tab: BrowserTab, town: Town) -> List<Text> {
  tab.press_in(css("#town-{town.name}"), "enter")
  tab.texts(css(".errands button"))
}

test "an apprentice's card compares them with today's cook, unless they'd leave too soon" {
  tab = open_after(recorded_until(18))
  open_offers(tab, :heron_port, "Take an apprentice")
  tab.click("Taught by Jie")
  expect tab.texts(css(".offer h3"))
    == ["Dong stays through year 29", "Cai II stays to the end", "Bao stays through year 29"]
  expect tab.texts(css(".refusal")) == List.filled(2, "They would leave too soon.")
  expect tab.is_disabled("Take Dong for 100") and tab.is_disabled("Take Bao for 100")
  expect tab.texts(css(".forecast > *")) == ["+95 a year", "+53 from locals, +42 from travelers"]
  expect tab.texts(css(".offer:nth-child(2) .bars b")) == ["+1", "0", "+3", "−1"]
  expect tab.texts(css(".offer:nth-child(2) .falls-free")) == ["The stove falls free in year 30."]
  expect tab.count(css("dialog :is(.gain, .loss)")) == 0
}

test "an apprentice comes out of the purse and the fortune, and can be undone" {
  tab = open_after(recorded_until(18))
  tab.click("Heron Port")
  before = tab.screen()
  expect tab.texts(css(".figures dd, .due")) == ["18 of 30", "3,379", "14,403", "+1,794"]
  take_apprentice(tab, :heron_port, "Cai II", "Jie")
  expect tab.texts(css(".figures dd, .due")) == ["18 of 30", "3,279", "14,303", "+1,794"]
  expect not errands(tab, :heron_port).has("Take an apprentice · 100")
  tab.click("Undo")
  expect tab.screen() == before and errands(tab, :heron_port).has("Take an apprentice · 100")
}

test "an apprentice is offered even when all three applicants would leave too soon" {
  tab = open_tab("/")
  tab.click("Take an apprentice · 100")
  expect tab.texts(css(".offer button:disabled"))
    == ["Shu", "Yi", "Ning"].map(it => "Take {it} for 100")
  expect tab.texts(css(".refusal")) == List.filled(3, "They would leave too soon.")
  expect tab.count(css(".forecast > *")) == 0
}

test "an apprentice who waits on a teacher's time has figures as if it were allowed" {
  tab = open_after(recorded_until(18) + [:visit_home(:kiln_town)])
  open_offers(tab, :heron_port, "Take an apprentice")
  tab.click("Taught by Jie")
  expect tab.texts(css(".refusal"))[..2]
    == ["They would leave too soon.", "Jie is busy until next year."]
  expect tab.count(css(".forecast > *")) == 2
    and tab.count(css(".offer:nth-child(2) .forecast > *")) == 2
}

test "Grandmother's apprentice has the stove in year 21" {
  tab = open_after(recorded_until(10))
  open_offers(tab, :old_well, "Take an apprentice")
  tab.click("Taught by Grandmother")
  expect tab.texts(css(".offer h3")).has("Peng stays through year 20")
    and tab.is_disabled("Take Peng for 100")
  expect tab.texts(css(".offer h3")).has("Wei stays through year 25")
  expect tab.texts(css(".forecast > *")).has("−79 a year")
  tab.click("Take Wei for 100")
  for _ in 10..=20 {
    expect errands(tab, :old_well) == []
    tab.click("End the year")
  }

  expect tab.texts(css("#town-old_well .tag, .due")) == ["+129", "Wei +65"]
}

test "a stove that never falls free takes an apprentice in year 29, and none does in year 30" {
  tab = open_after(recorded_until(29))
  open_offers(tab, :tea_steps, "Take an apprentice")
  tab.click("Taught by Qiu")
  expect tab.count(css(".falls-free")) == 0 and tab.texts(css(".forecast > *")).has("+77 a year")
  tab.click("Take Hui II for 100")
  tab.click("End the year")
  for town in Town.all {
    expect not errands(tab, town).has("Take an apprentice · 100")
  }
}

test "an apprentice's card follows a move that's made in another tab" {
  (first, second) = (open_after(recorded_until(18)), open_tab("/"))
  open_offers(second, :heron_port, "Take an apprentice")
  take_apprentice(first, :heron_port, "Cai II", "Jie")
  expect second.texts(css(".refusal"))[1] == "That branch already has an apprentice."
  expect second.count(css(".offer button:enabled")) == 0
}

test "apprenticeships are withdrawn when the cook retires in another tab" {
  (first, second) = (open_after(recorded_until(24)), open_tab("/"))
  open_offers(second, :lantern_city, "Take an apprentice")
  expect second.count(css(".offer")) == 3
  first.click("End the year")
  expect second.count(css(".offer")) == 0
}

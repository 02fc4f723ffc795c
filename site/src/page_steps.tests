// The steps and the questions that several page tests share.
import json
import test_tabs { BrowserTab, css, open_blank_tab }
import ./rules/diary { Diary }
import ./rules/moves { Move }
import ./rules/sample_games { recorded_until, years }
import ./rules/towns { Town }
import ./rules/valley { ValleyNumber }

// This isn't taken from the page's code, so that the tests notice if the page stops using it.
const save_key = "diary"

pub fn saved_text(tab: BrowserTab) -> Text? { tab.stored(:local, save_key) }

pub fn saved_diary(tab: BrowserTab) -> Diary {
  diary.read(saved_text(tab) else "") else panic("a game is saved")
}

// The unreadable save that was last replaced.
pub fn set_aside_text(tab: BrowserTab) -> Text? { tab.stored(:local, "{save_key}.unread") }

// Saves this text as another tab would. A tab that's frozen doesn't hear of it.
pub fn store_save(tab: BrowserTab, text: Str?, is_heard: Bool = true) {
  tab.store(:local, save_key, text, is_heard: is_heard)
}

// Opens the page on this saved text.
pub fn open_on(text: Str?, browser: Str = "tab") -> BrowserTab {
  tab = open_blank_tab(browser: browser)
  store_save(tab, text)
  tab.visit("/")
  tab
}

pub fn open_after(moves: List<Move>, valley: ValleyNumber = 45) -> BrowserTab {
  open_on(json.encode(Diary { valley, moves }))
}

// The recorded game in year 11, which a full storage has left at year 10. There's room again now.
pub fn open_with_an_unsaved_year() -> BrowserTab {
  tab = open_after(recorded_until(10))
  tab.set_storage_full(true)
  tab.click("End the year")
  tab.set_storage_full(false)
  tab
}

// The page as it would be if the years were only ended from here on. The first tab is closed.
pub fn only_end_the_years(tab: BrowserTab) -> BrowserTab {
  saved = saved_diary(tab)
  tab.close()
  open_after(saved.moves + years(30 - saved.moves.count(move => move == :end_year)))
}

pub const figure_parts = ".figures dd"

// The year, the purse and the fortune.
pub fn figures(tab: BrowserTab) -> List<Text> { tab.texts(css(figure_parts)) }

// The same, followed by what End the year offers.
pub fn figures_and_due(tab: BrowserTab) -> List<Text> { figures(tab) + tab.texts(css(".due")) }

// Picks a town, and returns the labels of its buttons.
pub fn errands(tab: BrowserTab, town: Town) -> List<Text> {
  tab.press_in(css("#town-{town.name}"), "enter")
  tab.texts(css(".errands button"))
}

// `errand` is how its button begins, which is followed by a price.
pub fn open_offers(tab: BrowserTab, town: Town, errand: Str) {
  labels = errands(tab, town)
  tab.click(labels.first_where(label => label.starts_with(errand)) else panic("no {errand} button"))
}

pub fn take_apprentice(tab: BrowserTab, town: Town, name: Str, teacher: Str) {
  open_offers(tab, town, "Take an apprentice")
  tab.click("Taught by {teacher}")
  tab.click("Take {name} for 100")
}

// The names of the teachers in the open dialog, and if asked, any figure on their buttons.
pub fn teachers(tab: BrowserTab, with_figures: Bool = false) -> List<Text> {
  List.filled_by(tab.count(css(".teachers button")), i => {
    button = ".teachers button:nth-child({i + 1})"
    name = tab.name_of(css(button)).replace("Taught by ", "")
    if with_figures { ([name] + tab.texts(css("{button} b"))).join(" ") } else { name }
  })
}

// The worth on this teacher's card for retraining a town's cook, which has to be allowed.
pub fn retraining_worth(tab: BrowserTab, town: Town, teacher: Str) -> List<Text> {
  open_offers(tab, town, "Retrain")
  label = "Learn from {teacher} for 200"
  at = tab.texts(css(".offer button")).find(label) else panic("{teacher} should offer")
  expect not tab.is_disabled(label)
  worth = tab.texts(css(".offer:nth-child({at + 1}) strong"))
  tab.press("escape")
  worth
}

// The towns that the map marks as about to lose their cook.
pub fn warnings(tab: BrowserTab) -> List<Text> { tab.texts(css(".town:has(.retiring) .name")) }

pub const unreadable_warning =
  "Your saved game couldn't be read, so this is a new one. Playing it will replace the old one."

pub const unsaved_warning = "Your changes couldn't be saved on this device."

// Whether all of an element is in a window of this size, and clear of the top bar.
pub fn is_in_view(tab: BrowserTab, target: Str, width: Int, height: Int) -> Bool {
  (bar, box) = (tab.bounding_box(css(".game > header")), tab.bounding_box(target))
  box.y >= max(0.0, bar.y + bar.height)
    and box.y + box.height <= F64(height)
    and box.x >= 0.0
    and box.x + box.width <= F64(width)
}

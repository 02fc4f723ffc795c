// Opens the page partway through a game, and takes the steps that several page tests share.
import json
import test_tabs { BrowserTab, css, open_blank_tab }
import ./rules/diary { Diary }
import ./rules/moves { Move }
import ./rules/towns { Town }
import ./rules/valley { ValleyNumber }
import ./rules/sample_games { years }

pub fn open_after(moves: List<Move>, valley: ValleyNumber = 45) -> BrowserTab {
  tab = open_blank_tab()
  tab.store(:local, "diary", json.encode(Diary { valley, moves }))
  tab.visit("/")
  tab
}

// `errand` is how its button begins, which is followed by a price.
pub fn open_offers(tab: BrowserTab, town: Town, errand: Str) {
  tab.press_in(css("#town-{town.name}"), "enter")
  labels = tab.texts(css(".errands button"))
  tab.click(labels.first_where(label => label.starts_with(errand)) else panic("no {errand} button"))
}

pub fn take_apprentice(tab: BrowserTab, town: Town, name: Str, teacher: Str) {
  open_offers(tab, town, "Take an apprentice")
  tab.click("Taught by {teacher}")
  tab.click("Take {name} for 100")
}

pub fn errands(tab: BrowserTab, town: Town) -> List<Text> {
  tab.press_in(css("#town-{town.name}"), "enter")
  tab.texts(css(".errands button"))
}

pub fn warnings(tab: BrowserTab) -> List<Text> { tab.texts(css(".town:has(.retiring) .name")) }

pub const unreadable_warning =
  "Your saved game couldn't be read, so this is a new one. Playing it will replace the old one."

pub const unsaved_warning = "Your changes couldn't be saved on this device."

// Whether all of an element is in a window of this size, and clear of the top bar.
pub fn is_in_view(tab: BrowserTab, target: Str, width: Int, height: Int) -> Bool {
  (bar, box) = (tab.bounding_box(css(".game > header")), tab.bounding_box(target))
  box.y >= max(0.0, bar.y + bar.height)
    and box.y + box.height <= F64(height)
    and box.x >= 0.0
    and box.x + box.width <= F64(width)
}

// The page as it would be if the years were only ended from here on. The first tab is closed.
pub fn only_end_the_years(tab: BrowserTab) -> BrowserTab {
  saved = diary.read(tab.stored(:local, "diary") else "") else panic("a game is saved")
  tab.close()
  open_after(saved.moves + years(30 - saved.moves.count(move => move == :end_year)))
}

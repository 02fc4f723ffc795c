// Opens the page partway through a game, and takes the steps that several page tests share.
import json
import test_tabs { BrowserTab, css, open_blank_tab }
import ./rules/diary { Diary }
import ./rules/moves { Move }
import ./rules/towns { Town }
import ./rules/valley { ValleyNumber }

pub fn open_after(moves: List<Move>, valley: ValleyNumber = 45) -> BrowserTab {
  tab = open_blank_tab()
  tab.store(:local, "diary", json.encode(Diary { valley, moves }))
  tab.visit("/")
  tab
}

// `errand` is how its button begins, which is followed by a price.
pub fn open_offers(tab: BrowserTab, town: Town, errand: Str) {
  tab.press_in(css("#town-{town.name}"), "enter")
  labels = tab.texts(css(".errands button"))
  tab.click(labels.first_where(label => label.starts_with(errand)) else panic("no {errand} button"))
}

pub fn take_apprentice(tab: BrowserTab, town: Town, name: Str, teacher: Str) {
  open_offers(tab, town, "Take an apprentice")
  tab.click("Taught by {teacher}")
  tab.click("Take {name} for 100")
}

pub fn errands(tab: BrowserTab, town: Town) -> List<Text> {
  tab.press_in(css("#town-{town.name}"), "enter")
  tab.texts(css(".errands button"))
}

pub fn warnings(tab: BrowserTab) -> List<Text> { tab.texts(css(".town:has(.retiring) .name")) }

pub const unreadable_warning =
  "Your saved game couldn't be read, so this is a new one. Playing it will replace the old one."

pub const unsaved_warning = "Your changes couldn't be saved on this device."

// Whether all of an element is in a window of this size, and clear of the top bar.
pub fn is_in_view(tab: BrowserTab, target: Str, width: Int, height: Int) -> Bool {
  (bar, box) = (tab.bounding_box(css(".game > header")), tab.bounding_box(target))
  box.y >= max(0.0, bar.y + bar.height)
    and box.y + box.height <= F64(height)
    and box.x >= 0.0
    and box.x + box.width <= F64(width)
}

// The page as it would be if the years were only ended from here on. The first tab is closed.
pub fn only_end_the_years(tab: BrowserTab) -> BrowserTab {
  saved = diary.read(tab.stored(:local, "diary") else "") else panic("a game is saved")
  tab.close()
  open_after(saved.moves + years(30 - saved.moves.count(move => move == :end_year)))
}

// Leads to year 4 in the first valley. The page tests' figures were worked out by hand from the
// households' tastes and these recipes, as flour, pork, ginger and chili.
//
//   Cook         Town       Hands            Recipe           Takings in years 1 to 4
//   Grandmother  Old Well   100 100 100 100  100 100 100 100  100 118 118 118
//   Dai          Plum Ford  100 100 112 102  100 100 112 102   91 111 111 125
//   Min          Bell Hill  123  97 100  99  123  97 112 101    -   -  88  88
pub const three_branches: List<Move> = [
  :hire(:plum_ford, 1, 0), :end_year, :end_year, :hire(:bell_hill, 2, 1), :end_year,
]

// Leads to year 5. Ming's dumplings were faithful for four years, until a retraining just now.
//
//   Cook         Town       Served           Takings in years 1 to 4
//   Grandmother  Old Well   100 100 100 100  100 118 118 134
//   Ming         Plum Ford   98  98  90 100   43  56  56  56
//   Peng         Tea Steps   98  99  76 101    -   -  90  90
pub const ming_strays: List<Move> = [
  :hire(:plum_ford, 0, 0), :end_year, :end_year, :hire(:tea_steps, 0, 0), :end_year, :end_year,
  :retrain(:plum_ford, 2),
]

pub fn years(count: Size) -> List<Move> { List.filled(count, Move.end_year) }

const finished_game: [u8] = embed "rules/finished_game.json"

// The recorded game, played until this year begins.
pub fn recorded_until(year: Int) -> List<Move> {
  moves_until(json.decode<Diary>(finished_game).moves, year)
}

pub fn moves_until(moves: [Move], year: Int) -> List<Move> {
  var made = List<Move>()
  for move in moves {
    if made.count(it => it == :end_year) == year - 1 { break }
    made.push(move)
  }

  made
}

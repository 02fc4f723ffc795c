# Reviews

"The recorded game in year N" is site/src/rules/finished_game.json, played until year N begins.

## 2027-01-08, of 1f66ece

I found no fault in the rules or in any figure, and one small bug in saving.

### What I tried

All of it was on the built page, in Chromium.

- 32 random games in eight valleys, played through the page's buttons against a separate model of
  README.md's rules. They had all six kinds of move, undos and reloads. The offers, prices, worths,
  yearly figures, warnings, takings, tree, chart, table and saved text all agreed.
- The ticket's cases 1, 2, 4 and 7 as far as their money goes, a fortune below zero, a recipe at
  300%, and a family of 96, in which no names overlapped and no click that I timed took 0.1 s.
- Double clicks and double taps, also where a dialog puts its pay button under the pointer, and a
  held Enter. None paid for anything or ended a second year.
- A second tab that ends the year, ends the game or starts a new one under an open dialog. Damaged
  saves, saves in which a cook stays on twice, full storage, a restart, and odd valley numbers.
- A picked town's heading at widths from 280 to 1,200, and Tab and Shift+Tab through each picture.

### Bug: an open tab plays its old game over a save that it can't read

This is rare, since it takes a damaged save or a newer version of the page in another tab. But each
of the last two tickets added a move that the version before it can't read.

- **Input.** Open the recorded game in year 24. From another tab, set "diary" in local storage to
  the recorded game in year 27 with `"hold_a_fair"` added to its moves, as a newer version might.
  Then click End the year in the first tab.
- **Right answer.** README.md says that a save that can't be read "gives way to a fresh game, with a
  warning", and that a tab that has missed a save "catches up in place of making its move". So the
  tab shouldn't play on in year 24, and its warning should be true.
- **What it did.** It went on showing year 24 and a fortune of 27,528, under "Your saved game
  couldn't be read, so this is a new one". The click saved year 25 over the later game.
- **If the tab doesn't hear of the save,** as when it's frozen, it does the same with no warning at
  all. To see that, set "diary" from the tab's own console. Either way the later game is copied to
  "diary.unread", but the page doesn't say so, and can't bring it back.

### For the owner to decide

1. **Should an apprentice stop a cook from staying on?** The ticket lets any cook but Grandmother be
   asked once. In the recorded game in year 17, take Long II for Lantern City, taught by Gang, and
   end seven years. "Keep Gang for 90" is then refused, and nobody can dismiss Long II. README.md
   makes this a rule, but the last session asked you about it, and I found no answer.
2. **Is it all right that a crash loses recent play?** I ended eight years in 24 seconds and killed
   the browser, and the game came back in year 10, not 18, with no warning. A normal quit lost
   nothing. `stet doc PAGES.saving` says that up to a minute can go.
3. **Should a triple click end two years?** A double click on End the year counts once, but three
   quick clicks took year 10 to 12, and four took it to 13. That can't be undone.
4. **Should a large family's tree be readable?** It shrinks to fit. With 96 cooks, its names are
   about 4 pixels high in a window of 1366 by 768, and under 3 on a phone, and a cook's tooltip
   doesn't name them. The chart's names get as small, but its tooltips and table have them.
5. **Should year 30 still promise travelers?** In a new game, end 29 years and hire for Old Well.
   Under Travelers, the panel says "They come a year after eating at a neighboring branch", though
   no year is left. README.md says that in year 30 nothing mentions next year.

## 2027-01-08, of 2695406

I found no new bug. The code is as it was for the review above, so its bug and its questions stand.

### What I tried

I read the rules and the views, and tried the built page in Chromium where that review hadn't.

- The tasting of 22 finished games, with 18 to 97 cooks. The table, the yearly bars and the verdict
  added up to the same takings, and no dumpling on the chart was hidden by others.
- The table sorted by each column, and printed. With 97 cooks, scrolling reached every row at four
  widths, and with the processor slowed sixfold the retraining offers opened in under a second.
- Hiring by a tag on the map while another town is picked, and paying and undoing by the keyboard.
- Coming back by the Back button, or to a frozen tab, after another tab has played on. Both caught up.
- Storage that's blocked or cleared, and an unreadable save in full storage, which was left whole.
- Dark mode, high contrast, touch, and the browser's font at 150% and 200%.

### For the owner to decide

1. **Should pork change a dumpling's size on the tasting chart?** Its legend says "The larger the
   dumpling, the more its cook earned", but a meaty one is also drawn wider. At the end of the
   recorded game, Jun II (1,532 coins) is a little larger than Lu (1,638) and Feng (1,668). In
   `Player.shrewd.play(2)`, Ning (2,035) is 18% larger in area than Ping (2,040). The printed
   figures are right.
2. **Should a phone show what's only in a tooltip?** Open the finished recorded game on an emulated
   touch screen, and tap or hold year 1's bar. Nothing appears, where a mouse gets "Year 1: 191
   coins", and no other part of the page has a past year's takings. A tap on a cook in the tree or
   the chart shows nothing either. README.md promises these only for the Tab key.
3. **Should "Takings by flavor" work in high contrast?** With forced colors on, open the recorded
   game in year 24. All 23 bars and the colors in their key are invisible. The map is fine.
4. **Should the warning of a failed save come back?** Fill the browser's storage in the recorded
   game in year 10, end the year, and dismiss "Your changes couldn't be saved on this device". Three
   more years then end with no warning, and a reload goes from year 14 back to year 10.
5. **May the top bar cover the button that has the focus?** Open the recorded game in year 24 at 390
   by 800, and press Shift+Tab from year 1's bar until it reaches the Valley tab. The tab is wholly
   behind the bar. With the font at 200% in a window of 1024 by 600, and Lantern City picked, so are
   Retrain, Take an apprentice and Ask to stay.

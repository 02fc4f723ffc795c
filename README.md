# A Handful of Flour

A Handful of Flour is a game for one player, which runs in a browser. You have thirty years to turn
Grandmother's dumpling shop into a chain, and to make as large a fortune as you can. She never wrote
anything down, so each cook copies a teacher with differently sized hands, and the recipe drifts
from branch to branch. Travelers punish that, but some towns prefer the accidents.

## How to start it

You need Stet, and Node 22.15 or later. Run this command in the project's folder, and open the
address that it prints.

    stet run --watch

Stet's pages are experimental, and this one has been tried only in Chromium.

## How to play

Pick a town on the map. There you can open a branch, send its cook home to Grandmother, have them
retrained, raise an apprentice to follow them, or ask them to stay on. Each of these opens a dialog
of offers, whose cards show the dumpling that you would get and what it would cost. Looking is free.
When you've made your moves, end the year to collect the takings. After the thirtieth year, a
tasting chart shows who made your fortune and how far they strayed. The browser saves the game as
you go.

Here is a first year to try. A fresh game is in valley 45, with 200 coins in the purse. If you've
played before, press **New game** and enter 45.

1. Pick Plum Ford. Its panel says, "There's an empty shop here, and a cook one road away who could
   teach the recipe."
2. Press **Open a branch · 132**, and then **Hire Dai for 132**. Under Travelers, the panel now
   says, "They come a year after eating at a neighboring branch."
3. Press **End the year**. The top bar shows year 2, a purse of 259 and a fortune of 191, and **End
   the year** now offers +229.

## The rules

### Rules that must always hold

The first three come from the brief in SPEC.md. The fourth, and all the rules after it, were decided
since.

1. Every cook has exactly one current teacher, in a line leading back to Grandmother.
2. A recipe changes only through teaching and that cook's fixed measures.
3. Diners choose by their own taste and their memory of other branches.
4. A save outlasts every change to the program. Whatever loads today must always replay to the same
   cooks, ledger, purse and fortune. So the prices, the roads and how valleys are dealt are fixed.

### Recipes and diners

- **A recipe** is four amounts, each from 25% to 300% of Grandmother's. The distance between two
  recipes, in points, is the sum of their differences.
- **A household** buys 20 plates a year, less one for every 3 points from its taste, and never
  fewer than none. A plate earns a coin.
- **A traveler's** taste is halfway between the towns at the ends of their road, rounded down. They
  buy 23 plates, less one for every 3 points from that taste and one for every 7 points from last
  year's dumpling at the other end, and never fewer than none. One goes each way along a road, then
  two from year 9, and four from year 23.

### Cooks and lessons

- **A valley's number** fixes its tastes and its applicants. A town has the same three applicants
  all year, so one who was just hired is listed again for an apprenticeship, as a namesake with the
  same hands and years.
- **A new cook** learns from the latest cook of that branch or of one a road away, and stays for 9
  to 16 years. Nobody can be dismissed, and only a handover shortens a stay. A branch whose cook has
  retired with no apprentice earns nothing.
- **A cook can learn again.** A visit home makes Grandmother their teacher, until she retires after
  year 20. Retraining is by any working cook apart from Grandmother and the pupil's own descendants.
  Either one leaves the recipes of that cook's pupils alone.
- **Everyone has time to give or take one lesson a year.** A hire, an apprenticeship, a visit home,
  a retraining and a handover each count as one for both people. Staying on takes nobody's time.

### Who has the stove next

- **An apprentice** can be taken through year 29, in a town that has a working cook and no
  apprentice. The applicants and teachers are those of a hire. Their years count from that day, and
  they must stay longer than the cook, or to the end. Until they have the stove they serve nobody,
  give and take no lessons, and aren't the branch's latest cook. They have it from the start of the
  year after the cook's last, at no cost and not busy.
- **A handover** retires a cook at once, and their apprentice cooks this year. It changes no recipe
  or teacher. Grandmother never hands over, so her town doesn't offer it while she cooks.
- **A cook in their last year can be asked to stay on,** through year 29. They stay three more
  years, but none after year 30, and those count like any others, for a pension too. Each cook
  agrees only once, and Grandmother is never asked. It changes no recipe, no teacher and none of
  this year's takings. An apprentice waits, gets no more years for it, and must still stay longer
  than the cook, or to the end. If they wouldn't, the cook can't stay on, and the dialog says why.
- **The map and the news warn** of each cook who is in their last year with no apprentice, through
  year 29. That includes Grandmother.

### Money

The purse starts with 200 coins, and pays for every move. The fortune is your score. It's all your
takings, less the moves that are marked here.

| Move | Price in coins | Out of the fortune |
|-|-|-|
| A new branch | 22 for each household in its town, times the number of branches that the chain has, counting Old Well and any that are shuttered | No |
| A successor | 60 | No |
| A visit home | 30 for each road on the shortest way to Old Well | Yes |
| Retraining | 200 | Yes |
| An apprentice | 100 | Yes |
| A handover | A pension of 20 for each year that the cook had left, counting this one and none after year 30 | Yes |
| Staying on | A bonus of 30 for each year added | Yes |

### The cards

A card shows the dumpling that would come of its move, and up to two of these figures.

- **The yearly figure** is what that dumpling would add to the whole chain's takings in a year, once
  travelers have tried it. It's split between locals and travelers.
- **The figure for this year** is what a hire adds to this year's takings for the whole chain.
- **The worth** is the final fortune if you make the move and then only end the years, less the
  final fortune if you only end the years. So it counts the apprentices who will take over.

Which of them a card has depends on its move, and on the year.

- **A visit home, a retraining or a handover** leads with its worth, and has a yearly figure too.
  Retrainings go by worth, highest first, and ties by their yearly figures and then by town.
- **A hire** has its yearly figure and its figure for this year, and no worth.
- **An apprentice** has only a yearly figure, which is uncolored, and compares them at the stove
  with today's cook. The card also says when the stove falls free. One who would leave too soon has
  no figures.
- **Staying on** has no figures. The card shows the cook's dumpling, how long they would stay, and
  when any apprentice would then have the stove.
- **A teacher's button** shows the best yearly figure among that teacher's cards, if any has one.
- **In year 30** no offer shows a yearly figure or its split. A hire leads with its figure for this
  year, and a teacher's button shows the best of those. Nothing on the page mentions next year,
  except that a branch with no travelers still says why it has none.
- **An offer that waits** on coins or on somebody's time shows its figures as if it were allowed.
  One that another tab has made impossible shows neither a worth nor a figure for this year.

### The tasting and the pictures

- **The tasting** judges a cook's latest recipe and teacher, whichever ones they earned with. It
  treats an apprentice as any other cook, even one who never served.
- **On the chart,** a dumpling's size goes by its cook's earnings alone, so pork doesn't plump it
  there. One who earned more is never smaller. Near ties are drawn alike, and so are all who earned
  under a tenth of the best. The names never overlap. With more than 24 cooks the spokes are spaced
  unevenly, and with more than 32 the names shrink.
- **The tree** shrinks to fit, however large the family, so its names can get too small to read.
- **In high contrast** the yearly bars and their key keep their flavors' colors, as the pictures do.

### The controls

- **Undo** goes back as far as the start of the year. The end of a year can't be undone, so a double
  click on its button counts once, though each further click ends another year. A new game erases
  the old one after a warning, and can't be undone either.
- **Picking a town** brings its heading into full view. The top bar stays on screen, unless the
  window is too short for both. Shift+Tab can leave the focus behind it.
- **A bar, or a cook** in the tree or the chart, shows its figures when the Tab key reaches it, even
  if that scrolls the page. A tap shows them too, as it does the note on the fortune. They stay
  inside the window until the next touch or scroll, and a swipe that starts on one still scrolls.

### Saving

- **Tabs** share one game. A tab that has missed a save catches up in place of making its move.
- **A save that fails** doesn't stop play. Each move, undo or new game that isn't saved brings a
  warning into view, which stays until it's dismissed or a save succeeds. If another tab saves a
  readable game meanwhile, this one keeps its own, and can't save until it's reloaded.
- **A save that can't be read** gives way to a fresh game, in an open tab as after a reload, even if
  that tab had moves which it couldn't save. Its dialogs close, and it scrolls to a warning. The
  next move that's saved copies the old text to "diary.unread" in the browser's storage.
- **A browser that's killed** may lose its last minute of play, with no warning.

## What's proved

The proofs are about the rules in site/src/rules, and hold for every call that returns. None says
what the page draws, which move a button makes, or that the browser keeps a save. They also take the
valley and some prices as given, as the next section says.

### Cooks and lessons

- Everyone but Grandmother has one teacher, and following teachers always ends at her. Her own
  recipe is always the original. She begins alone, and cooks at home through year 20.
- No move removes a cook or changes their hands. Only a lesson's pupil gets a new recipe or
  teacher, and that recipe is the teacher's, scaled by the pupil's measures to the nearest point
  and kept from 25% to 300%. It's the recipe that the offer promised.
- A move is allowed exactly when the rules above allow it and the purse covers its price. So a
  retired cook retrains nobody. A refused move changes nothing.
- Nobody gives or takes two lessons in a year, counting a handover as one, and a lesson takes nobody
  else's time.
- A hire or an apprenticeship adds the chosen applicant, whose stay is 9 to 16 years from that day.
  No stove has two cooks at once.

### Apprentices

- A town has one apprentice at most. Their turn begins the year after the cook's last, so it never
  comes if the cook is still there at the end. While they wait they serve nobody, teach nobody and
  take no more lessons.
- A branch with an apprentice never misses a year. After any move it has a cook, and its apprentice
  is either still waiting or at the stove.
- Taking an apprentice costs 100, leaves everyone at their stove, and changes no branch's takings
  this year. Neither that nor a handover changes an existing cook's recipe or teacher.
- Only a handover or a cook's staying on changes anyone's years. A handover retires the cook at
  once, and the apprentice cooks this year. It costs 20 for each year that the cook had left,
  counting this one and none after year 30.
- Through year 29, a town is due a warning exactly when its cook is in their last year with no
  apprentice.

### Staying on

- Through year 29, any cook but Grandmother can stay on in their last year, if the purse covers it
  and they haven't before. If they have an apprentice, that one must still stay longer than the
  cook, or to the end. Nobody else can stay on.
- It adds three years, but none after year 30, at 30 coins each. An apprentice's turn moves to the
  year after the cook's new last one. Nobody else's years change.
- It changes no recipe, no teacher and no branch's takings this year, and leaves everyone as busy or
  as free as they were.
- Nobody stays on twice, even in a save that's replayed.

### Diners and the ledger

- Ending a year adds one line to the ledger for each open branch, with its cook and their recipe.
  No other move adds a line, and none changes a past line or anyone's taste.
- A line's coins are exactly what that town's households and travelers order by the rules above.
  Travelers come from every branch one road away that has a line for the year before, and from no
  other. They remember the dumpling on that line.
- A household never buys less of a dumpling that's nearer to its taste. A traveler never buys more
  for remembering a dumpling that's further from this one. If the two are 28 points apart or more,
  the traveler buys fewer plates than taste alone would sell, unless that's already none.

### Offers

- A visit home, a retraining or a handover that's allowed has a worth. If you take it and then only
  end the years, your fortune differs from what it would have been by exactly that.
- A hire that's allowed changes this year's takings by exactly its figure for this year. The yearly
  figure, on this card or any other, is only tested.
- Ending the year pays exactly the figure for End the year.

### Money and the tasting

- The purse is never negative, and is the starting coins plus takings less spending. The fortune is
  takings less visits, retraining, apprentices, pensions and bonuses. Until the game is over you can
  always end the year, and are no poorer for it.
- The cooks' earnings that go into the tasting chart match the ledger, and add up to all takings.
- Takings count as faithful or as accidents, and under a flavor, by what was served at the time.
- Each honor goes to the descendant with the best figure for it, or to the first hired if they tie.
  The richest line counts a cook and all who now descend from them.
- A fortune gets the highest rank that it reaches.

### Saving

- Saved text is only accepted if all of its moves can be played, in order. A move is written down
  exactly when it's allowed. Undo drops just the last move, and never the end of a year.
- A game whose moves can be played is read back from its saved text with the same valley and moves.
- The rules never panic in making a move or replaying a save's moves, unless following a line of
  teachers runs out of stack. That damaged text is refused without a panic is only tested.

## What's only tested

- **What the claims take as given is tested.** That's the prices of branches, successors, visits and
  retraining, the starting coins, the roads, the towns' sizes, where each rank begins, which name an
  accident gets, and how a valley's tastes and applicants are dealt and looked up.
- **Old saves are compared with recorded figures.** fingerprints.tests pins each town's prices and
  roads, the tastes and applicants of all 9,999 valleys, and the cooks, ledger, purse and fortune of
  fifty games, of 25 more with apprentices, and of 25 with cooks who stay on. One finished game is
  also kept as saved text.
- **The rest of the rules have tests and no proof.** They are the reason that a refusal gives, which
  buttons a town has, the yearly figures, the teachers' best figures, the figures of an offer that
  has to wait, the order of retrainings, the honors' titles and the figures beside them, namesakes
  and the news. It's also only tested that the later years before an apprentice's turn come out the
  same as in a game without them.
- **Random games are compared with a plain model** of the diners, and of who has each stove. So is
  each offer's worth or figure for this year in those games.
- **The page's storage, its controls and all that it draws are tested in a browser,** which is
  either a simulated one or Chromium. Page tests read figures and drawings back against answers
  worked out by hand, and three play whole games. Others press each button twice, play from a tab
  that has fallen behind, open damaged saves, pick towns in windows of many sizes, tab and tap
  through each picture, and measure the chart's names with up to ninety cooks.
- **The warnings about saves are tested at random.** sittings.tests mixes clicks with reloads, full
  storage and other tabs' saves, whether they're heard of or missed. It checks that no click
  replaces an unreadable save before its warning, and that a failed save is always warned of.
- **The chart's sizes are measured** in nine finished games, once every dumpling has been set down,
  to check that a cook who earned more is never drawn smaller.
- **High contrast is tested** by test/high_contrast.mjs, which opens the built site with forced
  colors on.

Outside of moves and replays, an index or a sum that isn't proved safe is checked at run time, so it
isn't proved that the page never panics.

## Working on the code

    stet prove          # This proves the claims.
    stet test --scripts # This runs the tests, some of which need Chromium.
    stet release        # This writes the site to site/dist.

**The rules** are in site/src/rules, which has no vars or views. Begin at family.stet, diner.stet
and game.stet, which lists its parts. Among those, play.stet makes the moves, and outlook.stet finds
what an offer is worth by playing it out in a copy of the game. errand.stet turns a town's buttons
into moves. A saved game is a list of moves, which diary.stet replays.

**The claims** mostly sit on the functions and types that they're about. Those that need a function
of their own are in claims/, and their lemmas are in proofs/. rulebook.stet states the rules again
for the claims. It has to stay apart from the code that it checks, as do the other spec functions
and the plain models in game.tests.

**The page's state** is in site/src. session.stet has the game and the states that its save can be
in, save_slot.stet works around Stet's storage slot, and selection.stet has the picked town and the
open dialog. The views in site/src/views draw them.

**The tests** sit beside the file that they test, or are named for their subject. They share the
games in rules/sample_games.tests, the players in rules/players.tests and the steps in
page_steps.tests.

The page uses Stet's look (always light), dialog, tabs, toasts, tooltips, icons and data_table.
tips.stet shows a tooltip at a tap, and brings back one that the focus's own scroll has hidden. The
page leaves out these parts.

- tree_view draws an outline that folds, and the family is meant to be seen whole, by generation.
- zoomable isn't needed for twelve towns. On a phone the map scrolls sideways.
- undo keeps copies of a value, and here dropping the last saved move does the job.
- menus and shortcuts would have little to hold, since a town has four buttons at most.

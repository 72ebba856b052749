# Holes in the Sea Ice

This is a turn-based game for the browser, in which you see a ringed seal and her pup through 16 days of
winter. She breathes through holes that she scrapes in the ice, and any that she neglects will freeze shut.
Each day you choose her round: which holes to keep open, where to fish, and whether to take the pup swimming.

In spring the pup is weaned. You then guide it through 8 days of its own first winter, with only the map that
you gave it, and you win if it lives.

## Running it

The game is written in Stet, and draws on a 2D canvas. This command serves it at http://127.0.0.1:8080, and
needs Node 22.15 or later.

    stet run --watch

### A first day

Open the page, and press "Begin". It's day 1, and the mother is in the den with her pup. She has 30 strength
for the day and 9 fat, and the pup has 4 fat.

1. Press the hole named Kettle, which is over a green fishing ground. The 7 beside it is the strength that the
   swim takes. The caption under the map says "She came up at Kettle and scraped away 1 step of ice.", and she
   has 23 strength left.
2. Press "Fish". The caption says "She caught 3 fish.", and she has 20 strength and 12 fat.
3. Read the forecast for "Home to sleep", which says "Her fat will be 7, and the pup's 6." Then press that
   button. She swims home and nurses the pup, and the caption says "The night passed, and the ice crept in."

It's now day 2. She has 30 strength again, and their fat is 7 and 6. From today the pup can swim with her.

## The rules

A day is as many moves as you have the strength for, and it ends when you choose to sleep. You guide the mother
until spring, and the young seal after that. A move that's refused changes nothing.

**Strength.** The mother has 30 a day, and the young seal has 20. A swim takes 1 for each 60 m begun, 1 more
with the pup along, and 1 for each step of ice in the hole that it scrapes clear. Fishing takes 3.

**Ice.** A hole is attended on a day when the seal that you guide wakes there or comes up in it. A pup that
wakes alone in the den doesn't attend it, and a hole that has just opened starts unattended. Each night an
attended hole stays clear, and every other gains one step of ice. At 5 steps a hole shuts for the rest of that
winter.

**Drift.** Each night adds 1% of its first length to every gap between holes. Nights 4, 8 and 12 bring a gale,
which adds 5% instead and opens a new hole. In the young seal's winter, each night adds 3%. Lengths are in
whole meters, rounded down.

**Breath.** The mother's breath lasts 240 m. The pup's starts at 100 m, and until spring it gains 3 m a night
and 4 m for each swim with her, up to 240 m. When they swim together, the shorter breath counts.

**Swimming.** A swim arrives if its hole is open and near enough. That means within a whole breath if the seal
that you guide knows the hole, even if a pup that's along doesn't, and otherwise within half of one. Any other
that's begun goes half a breath out at most, turns back, and pays for both ways.

**Fish.** Each ground starts with 6 fish and regains one a night, up to 8. It can be fished from a hole within
72 m of its middle, and a seal eats all that it can.

**Fat.** Fat is counted in fish, up to 12. The mother starts with 9, and the pup with 4. A night burns 2 of
hers and 1 of the pup's. The pup burns 1 more after a day's swimming, and 1 more for a night outside the den.
Then, if they're together, she gives it up to 3 while keeping 3.

**The pup's map.** The pup can swim from day 2, and joins or leaves her only at the den. It's born knowing the
den, and learns a hole by coming up in it. A gap that it crosses beside her becomes a practiced route. It never
loses a hole, a route or any breath.

**The second winter.** The ice forms afresh, with its holes where they first were, and the young seal starts
from the den. It has gained 4 fat over the summer, and now burns 4 a night. A practiced route costs half,
rounded up.

**Exploring.** From spring on, the map shows only the holes that the pup knows, and the grounds under the holes
that it shows. In its own winter it also shows any open hole within half a breath, with a **?**, its ice and
its fish. The young seal can swim there, and knows the hole only once it has.

**Losing.** The game is lost on a morning when a seal has no fat, or the den has shut with the pup inside, or
the bear has caught a seal. If a morning brings several losses, the first of those is the one that's told.

**Fjords.** A new player starts in fjord 1, and "Another fjord" can draw any of a million others. None is left
out for being hard, not even 369732 and 779702, which the tests' solver rarely wins.

### The bear

A new player's game has no polar bear, and nor does a save from before there was one. "Brave the bear", in the
guide and at the win, starts this fjord afresh with the bear, and "Without the bear" does the opposite. Every
other way of starting or going back keeps the choice, and so does a reload.

The bear hunts in fjords 1 to 10,001, so with the bear "Another fjord" draws only from those. In any other
fjord, starting with the bear draws one of them and says so.

**Scent.** A hole gains 1 scent each time that the seal you guide comes up in it, or 2 with the pup along. That
counts arriving, every stop on the way, turning back and fishing, but not waking. The den never has any, and a
hole that shuts loses all of its own.

**By night.** After the ice has thickened, a gale blows all scent away. Then the bear goes to the hole with the
most, and of equals to the one that was come up in last. If none has any, it's away for the day. Then every
hole's scent falls by 1. Each winter starts with no scent and the bear away, and spring has neither.

**Caught.** The bear catches the seal that you guide if it goes to the hole where that seal is sleeping, even
on a winter's last night.

**By day.** No seal can use the bear's hole. The bear doesn't attend it, so it thickens like any other.

## How the page works

### Pressing a hole

A press on a hole swims there, and the number beside it is the strength that this takes. A press on the seal's
own hole dives, fish or no fish. One on a hole that has shut or is out of sight makes no move. A double click
counts as one press.

A press takes the cheapest **course**, by way of holes that the seal knows, and around the bear. Each swim of a
course may use the breath that the pup will have by then. A course comes up in no hole twice, and goes the
cheapest way to each hole on it. With the pup along, of two ways that cost the same, it takes the one with more
swims.

A swim that would turn back is a **try**, and takes two presses. The first spends and saves nothing. It says
why the hole is too far, and puts the try's price beside it, in a dashed box with an arrow that keeps off the
other holes where there's room. If the very next press is on the same hole, they try. A press anywhere else, a
key for one of the day's buttons, a reload or another tab's save cancels it, and each further try takes two
presses again. If there isn't the strength for a try, the press says so and offers none.

The bear's hole shows no price, and a press on it only says why. Another hole's words blame the bear if it
would have a course but for the bear, or if only the way around takes more strength than is left. A hole's
scent is in its words, and in a square tag with a paw, on the side of the hole that has the most room. That tag
and the bear lie under the names and the prices.

### Fishing

With fish under the seal, "Fish" only dives. Otherwise it offers the nearest fish, as in "Fish at Kettle", and
one press takes the course there and dives, just as two presses on that hole would. The button's number is the
strength for both, and one Undo takes both back.

The nearest fish are at the hole with the cheapest course, of those over a ground with at least one fish. Of
equals it's the one with more fish, and then the name that's first in the alphabet. The young seal is offered
only holes that its map shows, which include those with a **?**.

If the seal is full, or can get to no fish, or hasn't the strength for the course and the dive together, the
button is a grayed "Fish". A press then spends nothing, and gives the first of those reasons that's true.

### Ending the day

"Sleep here" ends the day where the seal is. If the mother has a course to the den and the strength for it,
"Home to sleep" takes that course first.

Each of those buttons has a forecast under its own name. It gives each seal's fat, whether the pup goes unfed
or lies out in the cold, which holes shut, and where the bear will be. A gale, or a hole that shuts in both
forecasts, is said once, under "Either way". On the night before spring the forecast is that the bear will be
away, unless the game would be lost. If a button would lose the game, its forecast says how, and it has a
warning sign and a dashed border. It can still be pressed.

The advice under the map warns first of a loss tonight. Next, where there are fish to dive for, it asks for a
dive, unless every button that ends the day would lose the game after one. Then it's an urgent warning that
says how, and diving still takes one press.

The count of grounds on the pup's map is of those that its holes will be over when its own winter begins. So it
leaves out a ground that one of them has only drifted over since.

### Going back, and saving

Undo takes back the moves of one press. Spring and every ending have an Undo button too, which the second half
of a double click doesn't press.

"Go back three days", "Try this winter again" and "Go back to its mother" always ask first, and name the day
that they go back to. Any way of starting again asks too, unless the game is won or hasn't begun.

The game is saved in the browser after every move. A save holds only the fjord's number, the choice of the bear
and the moves, so even one that was edited by hand goes through the same rules.

All tabs share that save, and a tab that has missed another's save never writes over it. A press there that
would have changed the game brings the tab up to date instead. Likewise, if the save changes while a question
is open, accepting changes nothing. Either way, the caption says that the game has moved on in another tab.

### Keys, taps and screens

Press **F** for "Fish", **P** to take or leave the pup, **S** for the first of the buttons that end the day,
and **U** to undo. Tab and Enter reach the holes.

A tap in a hole's circle is for that hole, whatever lies over it. The circle is 72 m across, a little wider
than the ring that shows the ice, and it's outlined under the mouse. Outside the circles, a tap on a name or a
price is for its own hole, and where two overlap it's for the one on top. A finger on bare ice that has just
missed a hole still presses it.

The strength, each seal's fat and the pup's breath stay in view with the day's buttons, on any screen. From 375
by 667 up, the whole map fits with them, and so does what the caption says of a press. At 375 by 667 the whole
guide fits too, and spring and each ending show their title and buttons under the map.

## Limits

- A course makes no detour just so that the pup will grow, though a lap or a dearer way might give it the
  breath that it needs. So with the pup along, a hole can be called too far, or "Fish" can say that they can get
  to no fish, where several presses would get there. One press can also cost more than the same trip made hole
  by hole. For example, start afresh in fjord 1, and press S, P, Cradle and Den four times, Cradle, S, F, S and
  P. Fox Step then takes all 30 strength in one press, and 25 by way of Cradle, Moonwell and Blue Eye.
- Since lengths are rounded down, by exact geometry a seal can swim about 2 m past its breath.
- A night's burn stops at no fat, before the milk is added. So a pup with little fat can swim and lie out for
  nothing.
- Before a dive, the advice looks no further than the buttons that end the day. So it can warn of a dive that
  one more swim would make safe, and ask for one that loses on a later day.
- The advice can say to take the pup to the nearest hole when its breath reaches none.
- Where two holes share a ground, the advice can say that one has fish under it while the map shows 0.
- Spring can light a ground that it doesn't count, though it says that what's lit is what the pup will know.
- In a tab that has missed a save, a press that its old game refuses may only be refused, and leave it behind.
- Nothing is said of a damaged save. One that's cut short opens as a new game, and one with a refused turn
  opens just before that turn.
- The notice that a save has failed has a "Dismiss" that's dark on dark, and hard to read.
- The forecasts and the advice may need a scroll. On a small phone on its side, such as 667 by 375, so do over
  half of the map and all of the caption, and a refused press can seem to do nothing.
- Stet's pages are experimental, and the game has only been tried in Chromium.

## What's proved

`stet prove` proves these for every move, in either winter of any fjord. The first three are the rules in
SPEC.md (`promises.stet`).

- **No seal outswims its breath.** Every swim starts from an open hole that the swimmer knows, and ends in an
  open hole within its breath, counting both ways if it turns back. Rounding hides less than 3 m of a gap, so
  long as the drift hasn't doubled it (`lengths.stet`).
- **The ice thickens as the rules say.** Each winter starts with only the den attended, and by day only the hole
  that the seal you guide is in changes.
- **The pup knows only holes that it has been in,** and gains and keeps its routes as the rules say. The summer
  leaves its map and its breath as they were, and each hole is the same place in the second winter.
- **The other rules from "Strength" to "Losing" hold, with their numbers,** apart from what a new fjord holds
  (`rulebook.stet`, `sight.stet`). That includes which moves are accepted, that only sleeping can end the game,
  and which holes and grounds are in sight.
- **The bear's rules hold, and a new game with it is in the right fjord** (`rulebook.stet`, `fjord.stet`). The
  bear and the scent are only at open holes that the seal you guide has been in, so they give away nothing
  that's out of sight.
- **A press on a hole spends just the strength that was offered,** if it's accepted (`offer.stet`). A course ends
  at that hole, never turns back, and is accepted if there's the strength for it. A press on the bear's hole, or
  on one that's out of sight, makes no move, and the bear's offers no try.
- **A press turns back only if it's told that the press before gave that try's price,** for that hole. A press
  that gives a price makes no move, and "Home to sleep" never turns back (`bedtime.stet`).
- **"Fish" picks the nearest fish that a press has a course to,** or gives the first of its reasons that's true
  (`meal.stet`). It spends just what it offers, and the seal eats at the hole that it names. The trip never
  turns back or is refused, and is never to the bear's hole or one that's out of sight.
- **A forecast comes true** (`forecast.stet`). It names a loss just when a seal would starve, be shut in or be
  caught, and every loss has words of warning (`endings.stet`).
- **If the advice asks for a dive, then after it some button ends the day without a loss** (`advice.stet`).
- **The grounds that spring counts** are those under the young seal's holes on its first morning (`sight.stet`).
- **A turn is added to the save whole or not at all,** and the saved game is then the one that its moves lead
  to. Undo drops just the last turn. No move, Undo or going back changes the choice of the bear
  (`journal.stet`).

The proofs don't rule out a crash or a hang. Indexes, overflow and a fjord's having an open den are checked as
the game runs, where they aren't proved. The summer doesn't count as a swim or a night, since the young seal is
put back in the den and the ice is replaced. The proofs of saving and Undo leave out a damaged save that has a
turn which the rules refuse.

## What's only tested

Everything else is only tested, including what the page draws and says, which hole or rule a press reaches, and
keeping the save in the browser. `stet test` runs the tests, and needs Chromium.

- **Every fjord can be won,** and so can each of the bear's with it. `slow/every_fjord.stet` finds winning moves
  for all of them, and checks that presses on the page would make those. Its solver knows the whole fjord, so
  this shows that winning is possible, and not that it's easy.
- **A course is found wherever there is one, and it's the cheapest.** That's compared with a slow model, and goes
  for "Fish" and "Home to sleep" too. So "can get to no fish" is proved only to mean that none was found.
- **The page says what the rules worked out.** Forecasts are compared with the morning on some 300 kinds of
  evening. Prices, the "Fish" button, the young seal's map and the advice are read back in both winters.
- **A press goes where it should.** Holes are pressed at random by mouse, touch and keyboard, with everything
  that cancels a try in between. Crowded places and near misses are tapped on a small phone.
- **No button spoils a save.** Each is pressed at each stage of a game, and again after another tab's save. Each
  way back is followed from spring and from every ending, and damaged saves are loaded.
- **A new fjord holds what it should,** such as its fish and its crack for each gale. Four sample fjords are
  checked for any change.
- **What should be in view is,** on sixteen sizes of screen from 320 by 568 up.
- **The two examples in this file go as shown.**

The looks of the animations and of the bear were only checked by eye.

## The code

The rules are in `site/src/rules/`, and have no vars or views. Start at `game.stet`.

| In `rules/` | What it holds |
|-|-|
| `game` | The whole game as one value, and the moves that change it. |
| `sea`, `seal`, `fat`, `bear`, `fjord` | The game's parts, and the making of a fjord from its number. |
| `sight` | What the map shows, and the count of grounds. |
| `course`, `offer`, `meal`, `bedtime` | The cheapest course, and the moves for a hole, for "Fish" and for S. |
| `forecast` | What a night would bring. |
| `journal` | The game as it's saved, with Undo and going back. |
| `promises`, `rulebook`, `sequences`, `lengths` | What the claims say. The game never runs these. |
| `solver` | A player for the tests and `slow/`. |

The page is in `site/src/`, and `app.stet` puts it together.

| In `site/src/` | What it holds |
|-|-|
| `save` | The saved game, and the rule for other tabs. |
| `play`, `orders`, `questions` | What a press does, the day's buttons and keys, and going back or starting again. |
| `playback` | The moves that are still being acted out. |
| `caption` | The news, the hole that's pointed at, and the price of a try. |
| `words`, `advice`, `endings` | What's said of a press, the advice, and all that's said of an ending. |
| `taps`, `tags` | Which hole a press is for, and where there's room for a scent or a try's price. |
| `board`, `markers`, `vista`, `panel`, `controls`, `outcome`, `guide` | The other views. |
| `paint/` | The map and the close-up, each painted from a `Scene`. Its `layout` says where a hole is drawn. |

The tests are beside the code. They share `helpers.tests` for the page, and `rules/helpers.tests` for games to
play. The spec functions, and the tests' own models and expected words, look like copies of the code. They're
checks of it, so keep them apart from it.

After changing a rule, what a press offers or the making of a fjord, check that every fjord can still be won.
That runs as native code and takes about 8 minutes, so `stet test` only wins about a hundred each way.

    stet build slow/every_fjord.stet && tmp/every_fjord

The page uses Stet's look, icons, dialogs and shortcuts. It leaves out tooltips and toasts, since one caption
under the map does both jobs without covering a hole, and extra/zoomable, since the whole fjord always fits.

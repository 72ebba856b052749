# Holes in the Sea Ice

A turn-based game on a 2D canvas. You see a ringed seal and her pup through 16 days of winter, and
then guide the young seal through 8 days of its own, with only the map that you gave it.

    stet run --watch    # serves it at http://127.0.0.1:8080
    stet test           # needs Node 22.15 or later, and Chromium
    stet prove
    stet build slow/every_fjord.stet && tmp/every_fjord    # wins every fjord, in about 8 minutes

It's written in Stet, whose pages are experimental. It has only been tried in Chromium.

## How to play

Press a hole to swim there and scrape it clear. The number beside it is the strength that this takes.
A press on a hole that has shut does nothing, and a double click counts as one press.
Fish at the green grounds, take the pup swimming, and go home to nurse it.

A tap in a hole's circle is for that hole, whatever lies over it. The circle is 72 m across, a little wider
than the ring that shows the ice, and it's outlined under the mouse. Outside the circles, a tap on a name or
a price is for its own hole, and where two overlap it's for the one on top. A finger on bare ice that has
just missed a hole still presses it.

A press takes the cheapest course, by way of holes that the seal knows. Each swim of a course may use
the breath that the pup will have by then, up to its 240 m. A course comes up in no hole twice, and goes
the cheapest way to each hole on it, so it makes no detour just to grow. That's its limit: a hole can be
called too far, though a lap or a dearer way would give the pup the breath for it. With the pup along, of
two ways that cost the same, it takes the one with more swims. "Home to sleep" goes by the same course.

With no fish under the seal you guide, "Fish" offers the nearest ones, as in "Fish at Kettle". One press
takes the usual course there and dives, just as two presses on that hole would. The button's number is the
strength for both, and one Undo takes both back. The nearest fish are at the hole with the cheapest course,
of those over a ground with at least one fish. Of equals it's the one with more fish, and then the name
that's first in the alphabet. The young seal is offered only holes that its map shows, which include
those with a **?**.

If the seal is full, or can get to no fish, or hasn't the strength for the course and the dive together, the
button is a grayed "Fish". A press spends nothing, and gives the first of those reasons that's true. With
fish under the seal the button only dives, and so does a press on the seal's own hole, fish or no fish.

A swim that would turn back takes two presses. The first spends and saves nothing. It says why the hole
is too far, and puts the price of a try beside it, in a dashed box with an arrow. The box keeps off the
other holes where there's room. If the very next press is on the same hole, they try. A press anywhere
else, a key for one of the day's buttons, a reload or another tab's save cancels it, and each further try
takes two presses again. If there isn't the strength for a try, the press says so and offers none.

Each button that ends the day has a forecast under its own name, and the morning is what that forecast
said: each seal's fat, whether the pup goes unfed or lies out in the cold, and which holes shut. A gale,
or a hole that shuts in both forecasts, is said once, under "Either way". If a button would lose the
game, its forecast says how, and it has a warning sign and a dashed border. It can still be pressed.

The advice under the map warns first of a loss tonight. Next, where there are fish to dive for, it asks
for a dive, unless every button that ends the day would lose the game after one. Then it's an urgent
warning that says how, and diving still takes one press. It looks no further than those buttons. So it
can warn of a dive that one more swim would make safe, and ask for one that loses on a later day.

The keys are **F** to press "Fish", **P** to take or leave the pup, **S** to end the day as the first of
those buttons does, and **U** to undo. Spring and every ending have an Undo button too, which the second
half of a double click doesn't press. Tab and Enter reach the holes. The game is saved in the browser
after every move. A tab that has missed another tab's save never writes over it. A press there that would
have changed the game brings the tab up to date instead, but one that its old game refuses may only be
refused, and leave it behind.

Starting again asks first, unless the game is won or hasn't begun. "Go back three days", "Try this winter
again" and "Go back to its mother" always ask, and name the day that they go back to. If the saved game
changes while any question is open, accepting changes nothing, and the caption says that the game has
moved on in another tab. Without the bear, "Another fjord" can draw any of a million. None is left out for
being hard, not even 369732 and 779702, where the solver rarely wins.

The count of grounds on the pup's map is of those that its holes will be over when its own winter
begins. So it leaves out a ground that one of them has only drifted over since.

The strength, each seal's fat and the pup's breath stay in view with the day's buttons, on any screen.
From 375 by 667 up, the whole map fits with them, and so does what the caption says of a press. The
forecasts and the advice may need a scroll. At 375 by 667 the whole guide fits too, and spring and each
ending show their title and buttons under the map.

| | |
|-|-|
| Strength | The mother has 30 a day, and the young seal 20. A swim takes 1 for each 60 m begun, 1 more with the pup, and 1 for each step of ice. One that turns back goes half a breath out at most, and pays for both ways. Fishing takes 3. |
| Ice | A hole shuts at 5 steps, for the rest of that winter. A hole is attended on a day when the seal that you guide wakes there or comes up in it. A pup that wakes alone in the den doesn't attend it. |
| Drift | Each night adds 1% of its first length to every gap. A gale, on nights 4, 8 and 12, adds 5% and opens a new hole. In the young seal's winter, each night adds 3%. |
| Breath | The mother's lasts 240 m. The pup's starts at 100 m, and until spring gains 3 m a night and 4 m for each swim with her, up to 240 m. It can swim from day 2, and joins or leaves her only at the den. |
| Fat | It's counted in fish, up to 12. The mother starts with 9, and the pup with 4. A night burns 2 of hers, and if they're together she gives it up to 3 while keeping 3. The pup burns 1, and 1 more each for a day's swimming and a night outside the den. The young seal gains 4 over the summer, and then burns 4 a night. |
| Fish | Each ground starts with 6 and regains one a night, up to 8. It can be fished from a hole within 72 m of its middle, and a seal eats all that it can. |
| Lengths | They're whole meters, rounded down. So by exact geometry a seal can swim about 2 m past its breath. |
| The second winter | The ice forms afresh, with its holes where they first were. A route that the pup practiced costs half, rounded up. |
| Exploring | The young seal's map also shows an open hole that it has never been in, with a **?**, its ice and its fish, while it's within half a breath. It can swim there, and knows the hole only once it has. |
| Losing | The game is lost on a morning when a seal has no fat, or the den has shut with the pup inside, or the bear has caught a seal. |

### The bear

"Brave the bear", in the guide and at the win, starts this fjord afresh with a polar bear, and "Without
the bear" does the opposite. Both ask first, as "Start over" does. Every other way of starting or going
back keeps the choice, and so does a reload. A new player's game and an old save have no bear.

The bear hunts in fjords 1 to 10,001, which can all be won with it. With the bear, "Another fjord" draws
only from those. In any other fjord, starting with the bear draws one of them and says so.

| | |
|-|-|
| Scent | A hole gains 1 each time that the seal you guide comes up in it, or 2 with the pup along. That counts arriving, every stop of a course, turning back and fishing, but not waking. The den never has any, and a hole that shuts loses all of its own. |
| Each night | After the ice has thickened, a gale blows all scent away. Then the bear goes to the hole with the most, and of equals to the one that was come up in last. If none has any, it's away for the day. Then every hole's scent falls by 1. Each winter starts with no scent and the bear away, and spring has neither. |
| By day | No seal can use the bear's hole, and courses go around it. The bear doesn't attend it, so it thickens like any other. |
| Caught | The game is lost if the bear goes to the hole where the seal you guide is sleeping, even on a winter's last night. If that morning brings another loss too, the other is the one that's told. |

The bear's hole shows no price, and a press on it only says why. Another hole's words blame the bear if
it would have a course but for the bear, or if only the way around takes more strength than is left.
A hole's scent is in its words, and on the map in a square tag with a paw. Each way to end the day
forecasts where the bear will be, under its own name, and one that gets a seal caught is marked like any
other loss. On the night before spring the forecast is that the bear will be away, unless the game would
be lost.

### Limits

- With the pup along, "Fish" can say that they can get to no fish, though several presses would get there.
- With the pup along, one press can cost more than the same trip made hole by hole.
- A pup with little fat can swim and lie out for nothing, since its fat stops at 0 before the milk is added.
- The advice can say to take the pup to the nearest hole when its breath reaches none.
- Where two holes share a ground, the advice can say that one has fish under it while the map shows 0.
- Spring can light a ground that it doesn't count, though it says that what's lit is what the pup will know.
- On a small phone on its side, such as 667 by 375, over half of the map and all of the caption are out of
  view until the page is scrolled, so a refused press can seem to do nothing.
- Nothing is said of a damaged save: one that's cut short opens as a new game, and one with a refused turn
  opens just before that turn.
- The notice that a save has failed has a "Dismiss" that's dark on dark, and hard to read.

## What's proved

The proofs are of the rules, in `site/src/rules/`, and of one piece of advice. What else the page draws
and says, which hole or rule a press reaches, and keeping the save in the browser are only tested.

The three rules in SPEC.md hold for every move, in either winter of any fjord (`promises.stet`).

1. **No seal outswims its breath.** Every swim starts from an open hole that the swimmer knows, and
   ends in an open hole within its breath, counting both ways if it turns back. It arrives just when its
   hole is open and near enough. That's a whole breath if the seal you guide knows the hole, even if a
   pup that's along doesn't, and otherwise half of one. Lengths are rounded down, which hides less than
   3 m so long as the drift hasn't doubled them (`lengths.stet`).
2. **An unattended hole gains exactly one step of ice each night,** until it's shut, and an attended
   one stays clear. Each winter starts with only the den attended, and a hole that a gale opens starts
   unattended. By day, the only hole that changes is the one that the seal you guide is in.
3. **The pup knows only holes that it has been in.** It's born knowing the den, and gains a route just
   when it crosses one beside its mother. It never loses a hole, a route or any breath. The summer
   leaves all three as they were, and each hole on its map is the same place in the second winter.
   From spring on, any other hole is out of sight, and a press on it does nothing, unless the young
   seal's very next swim could come up there. It sees only the grounds under holes that it can see.

So do these:

- **The table under "How to play",** and which moves are accepted (`rulebook.stet`). A refused move
  changes nothing, and only sleeping can end the game. A night's burn stops at no fat, and the milk comes
  after it, so a thin pup that's nursed can burn less than the table says. What a new fjord holds is only
  tested, such as its 6 fish to a ground and its crack for each gale.
- **The bear's table.** No seal sets out for, comes up in or turns back to the hole where the bear lies,
  and a press on that hole makes no move and offers no try. The bear and the scent are only at open holes
  that the seal you guide has been in, so they give away nothing that's out of sight.
- **A new game with the bear is in one of fjords 1 to 10,001,** and it's the one that was asked for if
  that's among them (`fjord.stet`).
- **A press on a hole spends just the strength that was offered,** if it's accepted. A course ends at that
  hole, none of its swims turns back, and it's accepted if there's the strength for it (`offer.stet`).
- **"Fish" spends just the strength that it offers, and the seal eats at the hole that it names**
  (`meal.stet`). No swim of the trip turns back, and no part of it is refused. It never names the bear's
  hole, or one that's out of sight.
- **"Fish" picks the nearest of the fish that a press on a hole has a course to,** with ties settled as
  above. With no fish under the seal, it either offers that trip or gives the first of its three reasons
  that's true. "Can get to no fish" means only that no such course was found.
- **A press on a hole turns back only if it's told that the press before gave that try's price,** for that
  hole. A press that gives a price makes no move, and "Home to sleep" never turns back (`offer.stet`).
- **The grounds that spring counts** are the ones under the young seal's holes on its first morning.
- **A forecast comes true:** each seal's fat, whether the pup is fed, the cold, the gale, the holes in
  sight that shut, where the bear is, and the ending (`forecast.stet`). It names a loss just when a seal
  would starve, be shut in or be caught, and every loss has words of warning.
- **If the advice says to press the hole again to dive, then after that dive at least one of "Sleep here" and
  "Home to sleep" doesn't lose the game that night** (`advice.stet`). That it does say so when a dive is safe,
  and what its warnings say, are only tested.
- **A turn is added to the save whole or not at all,** and the saved game is then the one that its moves
  lead to. Undo drops just the last turn. No move, Undo or going back changes the choice of the bear
  (`journal.stet`). A save holds only the fjord's number, that choice and the moves, so even one that was
  edited by hand goes through the same rules.

**Where the proofs stop.**

- Finding a course, and its being the cheapest, are only tested. That goes for a press on a hole, "Fish" and
  "Home to sleep" alike. With the pup along, several presses can sometimes get to a hole or to fish for
  less than one press does, or where one press finds no way. REVIEWS.md has examples.
- The proofs don't rule out a crash or a hang. Indexes, overflow and a fjord's having an open den are
  checked as the game runs, where they aren't proved.
- The summer isn't a swim or a night: the young seal is put back in the den, and the ice is replaced.
- The proofs of saving and Undo leave out a damaged save that has a turn which the rules refuse.

## What's only tested

- **Every fjord can be won.** `slow/every_fjord.stet` finds winning moves for each of the 1,000,001 that
  the page can draw, and with the bear for each of its 10,001. It plays them again to check that presses
  on the page would make them. It runs as native code and outside the gate, so run it after changing a
  rule, what a press offers or the making of a fjord. The gate wins about a hundred each way, and fails if
  any of four sample fjords changes. The solver knows the whole fjord, so this shows that winning is
  possible, and not that it's easy.
- **The page says what the rules worked out.** Each button that ends the day is pressed on some 240
  kinds of evening, from both winters of three fjords, and on 60 more with the bear. The morning is
  compared with its forecast and its warning sign. Each hole is pressed on three days, and the strength
  spent is compared with its words and its number. Its words are checked during animations too. The
  young seal's map is read back after each swim and each night in two fjords.
- **No swim turns back unless the press before it gave its price.** Holes are pressed at random in both
  winters, by mouse, touch and keyboard, with everything that cancels a try in between. A double click on
  each hole is compared with a single one.
- **A tap is for the hole that it's on.** On a small phone, crowded places on circles, names and prices are
  tapped or clicked on four mornings, and compared with Enter on that hole. Near misses are tapped on two.
  The box of every try on five mornings is checked on four screens.
- **The "Fish" button does what it says.** It's pressed all through both winters, with the bear and
  without, and its name and number are compared with the save, as is one Undo. The trip is compared with
  two presses on its hole in 60 fjords.
- That a hole in sight is offered a course wherever there is one, and that it's the one described above.
  So are when "Home to sleep" is offered, when a hole's words blame the bear, and the rest of the advice.
- **The advice before a dive agrees with the buttons after it.** Each kind of dive that's met by wandering
  through both winters of three fjords is made on the page, and the warning signs are compared.
- That no button but Undo erases a move without asking, unless the game is won, and that none changes a
  game that its tab hasn't shown. Every question is also accepted after another tab's save.
- **Each button that goes back leads to its own morning.** They're pressed in spring and at every ending,
  on 26 last days without the bear and 43 with it, and the save is compared with the one from that
  morning. So is the day that the question names.
- Making a fjord, writing and reading a save, and loading a damaged one.
- What's in view, on sixteen sizes of screen from 320 by 568 up. The animations' looks were only checked
  by eye, and so was the bear's. It's painted under the names and the prices, and a scent's tag lies under
  them too, on the side of its hole that has the most room.

## The code

| In `site/src/` | |
|-|-|
| `rules/` | The game, with no vars or views. Start at `game.stet`. `promises`, `rulebook` and `lengths` are only for claims, and `solver` is only for tests and `slow/`. |
| `paint/` | The map and the close-up, each painted from a `Scene`. |
| `play.stet`, `playback.stet` | The saved game, and the moves that are still being acted out. |
| `finger.stet`, `tags.stet` | Which hole a tap is for, and where there's room beside a hole for a scent or a try's price. |
| The rest | The views and their words. `app.stet` puts them together. |

The page uses Stet's look, icons, dialogs and shortcuts. It leaves out tooltips and toasts, since one
caption under the map does both jobs without covering a hole, and extra/zoomable, since the whole fjord
always fits.

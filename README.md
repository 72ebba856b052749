# Holes in the Sea Ice

A turn-based game on a 2D canvas. You see a ringed seal and her pup through 16 days of winter, and
then guide the young seal through 8 days of its own, with only the map that you gave it.

    stet run --watch    # serves it at http://127.0.0.1:8080
    stet test           # needs Node 22.15 or later, and Chromium
    stet prove

It's written in Stet, whose pages are experimental. It has only been tried in Chromium.

## How to play

Press a hole to swim there and scrape it clear. The number beside it is the strength that this takes.
Fish at the green grounds, take the pup swimming, and go home to nurse it.

Each button that ends the day has a forecast under its own name, and the morning is what that forecast
said: each seal's fat, whether the pup goes unfed or lies out in the cold, and which holes shut. What
two forecasts share is said once, under "Either way". If a button would lose the game, its forecast says
how, and it has a warning sign and a dashed border. It can still be pressed.

The keys are **F** to fish, **P** to take or leave the pup, **S** to end the day as the first of
those buttons does, and **U** to undo. Tab and Enter reach the holes. The game is saved in the browser
after every press.

The strength, each seal's fat and the pup's breath stay in view with the day's buttons, on any screen.
From 390 by 800 up, the whole map fits with them. The forecasts may need a scroll.

| | |
|-|-|
| Strength | The mother has 30 a day, and the young seal 20. A swim takes 1 for each 60 m begun, 1 more with the pup, and 1 for each step of ice. Fishing takes 3. |
| Ice | A hole shuts at 5 steps, for the rest of that winter. A hole is attended on a day when a seal wakes there or comes up in it. |
| Drift | Each night adds 1% of its first length to every gap. A gale, on nights 4, 8 and 12, adds 5% and opens a new hole. In the young seal's winter, each night adds 3%. |
| Breath | The mother's lasts 240 m. The pup's starts at 100 m, and gains 3 m a night and 4 m for each swim with her, up to 240 m. |
| Fat | It's counted in fish, up to 12. A night burns 2 of the mother's, and she gives the pup up to 3 while keeping 3. The pup burns 1, and 1 more each for a day's swimming and a night outside the den. The young seal gains 4 over the summer, and then burns 4 a night. |
| Fish | Each ground starts with 6 and regains one a night, up to 8. |
| The second winter | The ice forms afresh, with its holes where they first were. A route that the pup practiced costs half, rounded up. |

## The rules that it keeps

These three come from the brief. They're **proved** for every move in either winter, in
`site/src/rules/` (see `promises.stet`, and the conditions on `Seal.swim`).

1. **No seal outswims its breath.** Every swim starts from an open hole that the swimmer knows, and
   ends in an open hole within its breath. A swim only arrives if its hole is open and near enough,
   which is half a breath if the leader doesn't know it. Otherwise it turns back in time. A pup
   that follows its mother can spend its whole breath on a hole that she knows.
2. **An unattended hole gains exactly one step of ice each night,** until it's shut, and an attended
   one gains none. By day, the only hole that changes is the one that the leader is in.
3. **The pup knows only holes that it has been in.** It's born knowing the den, never forgets a hole,
   and only gains a route by crossing it beside its mother.

It's also proved that a refused move changes nothing, and that no move but sleeping can end the game.
The proofs are about calls that return, and they take lengths as `Sea.gap` and `Swim.meters` work them
out. They leave out the summer, when the young seal goes back to its birthplace and the ice is replaced.
A save holds only a seed and moves, which are played again through the same rules.

**Only tested:** which moves are accepted, lengths, costs, fat and fish, the cheapest course, making a fjord, saving and undo,
and all that the page draws and says. A robot wins both winters in eight fjords, including the first,
but nothing checks that a random fjord can be won. The animations' looks were only checked by eye.
The forecasts and the warning signs are tested by pressing each button on some 75 kinds of evening, from
both winters of the first fjord, and comparing the morning with what the page had said.
What's in view is tested on ten sizes of screen, from 320 by 568 up.

## The code

| In `site/src/` | |
|-|-|
| `rules/` | The game, with no vars or views. Start at `game.stet`. |
| `paint/` | The map and the close-up, each painted from a `Scene`. |
| `play.stet`, `playback.stet` | The saved game, and the moves that are still being acted out. |
| The rest | The views and their words. `app.stet` puts them together. |

The page uses Stet's look, icons, dialogs and shortcuts. It leaves out tooltips and toasts, since one
caption under the map does both jobs without covering a hole, and extra/zoomable, since the whole fjord
always fits.

# Reviews

## 2027-01-09, of 47e9540

Three small bugs were found, all in the page and none in the rules. Unless it says otherwise, each
input starts afresh in the first fjord, without the bear. F, P and S are the keys.

**Tried, in Chromium:** 3,420 random presses in 65 fjords, through both winters, with the bear and
without. A separate model agreed with every price, scent, count of fish, "Fish" offer, ending, and forecast
of fat and the bear. Also: 153 sizes of screen from 375 by 667 up, taps on holes and names, double clicks
and taps where a button is replaced, keys behind a dialog or held down, two tabs (one of them frozen, or
left and gone back to), full and blocked storage, damaged saves, and a save of 4,000 turns.

### Bugs

1. **On a small phone, a tap on a hole's name can swim to a different hole.**
   - Input: by touch at 375 by 667, press "Sleep in the den", and tap the middle of the name "Sigh".
   - Right: she goes to Sigh, as she does for a tap near either end of that name, or else nothing is spent.
     The player pointed at Sigh, and a swim takes just one press.
   - Seen: "She came up at Raven", for 9 strength. Undo takes it back. On day 2 of fjords 1 to 16, 8 of the
     224 names led to another hole, in 7 of the fjords. No tap on a hole's own middle did, nor did any name
     in six fjords at 390 by 844.
2. **"Start over" can bring back a fjord, or a choice of the bear, that the player has since left.**
   - Input: press Kettle, open the guide, press "Start over", and leave its question open. In a second tab,
     press "Brave the bear" and "Give up", and then F and S. The first tab shows that game behind its
     question. Press "Give up" there.
   - Right: the new game has the bear, since README.md says that every other way of starting keeps the
     choice. It would also do to say that the game has moved on, and change nothing.
   - Seen: the bear's game is erased, and the new one has no bear. With "Another fjord" in the second tab,
     the new game is in fjord 1, and the drawn fjord is gone.
3. **A tab that has missed a save goes on refusing presses by its old game.** The last ticket's closing note
   told of this too.
   - Input: press Kettle and "Fish". Add a turn that goes home and sleeps to the save, with no word to the
     tab, as `save_unheard` does in saves.tests. Press "Take pup", "Fish" and Kettle.
   - Right: the first press shows day 2, since README.md says that such a press "only brings it up to date".
   - Seen: it stays on day 1, and says "The pup is too young to swim until day 2." and then "She can't eat
     any more." In the saved game it's day 2, and she has 7 fat. Nothing is saved or lost. The missed save
     was staged: a tab that was really frozen, or gone back to, caught up by itself.

### For the owner to decide

- **May "Fish" say "They can get to no fish" when they can?** It shares the limit of a course that README.md
  names, but the ticket speaks of what the seal "can get to". Press Whisker, Moonwell, F, Moonwell, S, S, S,
  P, Cradle and Den three times, Cradle, S, Blue Eye, F, S, Blue Eye, F, Groan, S and P. She has 2 fat, and F
  says that they can get to no fish. Yet Cradle, Groan, Moonwell, Thimble and F feed her, with 11 strength
  left. In 600 won games, the model found "Fish" missing the nearest meal at 22 of 24,290 moments with the pup
  along.
- **May a press cost more than the same trip by hand?** README.md gives the limit only as a hole's being
  called too far. Press S, P, Cradle and Den four times, Cradle, S, F, S and P. Fox Step takes all 30 strength
  in one press, and 25 by Cradle, Moonwell and Blue Eye.
- **Should going back ask first?** It erases days of play at one press, and Undo then goes further back and
  doesn't restore them. "Go back to its mother" drops the young seal's winter and five days more. At 375 by
  667, spring's "Go back three days" comes up under the left of "Sleep here", so a second tap there after the
  night's animation went back to day 14.
- **Should a thin pup swim and lie out for nothing?** Its fat stops at 0 before the milk is added. Press
  Kettle, then "Fish" and "Sleep here" three times, and "Fish". The pup has 1 fat, and "Home to sleep" would
  leave it 3. Den, P, Cradle and "Sleep here" leave it 3 too, though it burns 3 and is given 3.
- **Should a damaged save be told of?** One that's cut short opens as a new game, and one with a refused
  turn opens just before that turn. Neither says a word. When a save fails there is a notice, but its
  "Dismiss" is dark on dark and can hardly be read.

## 2027-01-09, a second review, of 86e7af0

Two more small bugs were found, both in the page, and Undo takes back either. The code hasn't changed since
the review above, whose bugs weren't tried again. Inputs start as they do there.

**Tried, where that review didn't look:**

- The advice, at 8 million moments of random play in 300 fjords, by calling its code. The examples below
  were then seen in Chromium.
- The map after the gales, in both winters of 100 won games on three screens: what lies over each hole and
  price, what the map's edge cuts off, and the same with each try's price showing.
- 3,700 random presses, keys, waits and turns of the screen, most with the animations running. Nothing
  threw an error, and a reload always showed the same game.
- Double clicks on the buttons of the guide, its question, spring and three endings, on four screens. Keys
  with Ctrl, Alt or Caps Lock, and after the focused button has gone. Large type, and forced colors.
- That every fjord can be won. `slow/every_fjord.stet` won them all, with the bear and without, and Chromium
  makes the same 1,000,001 fjords as the native code that it runs as.

### Bugs

1. **The advice can say to dive when that dive loses the game.**
   - Input: press Old Claw, "Sleep here" three times, F and Thimble. She has 8 strength and 11 fat, and
     "Home to sleep" takes 7 and saves the pup. The advice is "There are fish below. Press this hole again to
     dive." Do so.
   - Right: the advice doesn't ask for the dive, or says what it would cost. No owner would want the game's
     own advice to trade the pup for one fish.
   - Seen: she catches 1 fish and has 5 strength, too little to get home. Only then is there a warning, and
     the pup starves.
   - With the bear it's far more common. Press S, Raven and Kettle, where "Sleep here" is safe, and dive as
     advised. She has 3 strength, every swim takes 4 or more, and the bear catches her. In the random play,
     about 1 in 70 of the advised dives turned a safe night into a loss that no four moves could avoid.
2. **On a phone, the price of a try can cover another hole, and a tap on that hole then makes the try.**
   - Input: set `winter` in localStorage to `{"seed":34,"has_bear":false,"turns":[]}`, and reload. By touch
     at 375 by 667, press "Begin", "Sleep in the den", "Take pup" and Raven. Then tap the middle of Whisker.
   - Right: Raven's try is canceled, Whisker's price is given, and nothing is spent. README.md says that "a
     press anywhere else" cancels a try.
   - Seen: "They turned back after 51 m", for 3 strength. Raven's dashed box hides the lower half of
     Whisker, and a tap 2 pixels higher goes right. Beside a gale's crack it can hide most of a hole, or the
     den. A box lay over another hole's middle at some time in 24 of the 100 games at 375 by 667, in 2 at 390
     by 844, and in none at 1280 by 800.

### For the owner to decide

- **Should the advice check that what it says is so?** Press Thimble, "Sleep here" twice, S, Fox Step, F and
  S. It says "The pup can swim now. Take it from the den to the nearest hole." But Cradle has shut, and the
  pup's 112 m of breath reach no hole: Anvil is 147 m away. Nothing says that tries which turn back would
  grow its breath enough. More rarely, where two holes share a ground, it says that one "has fish under it"
  while the map shows 0.
- **Should a small phone on its side fit the map?** README.md promises that only from 375 by 667 up. At 667 by
  375, the first screen shows under half of the map, and the den is behind the figures. The caption is 140
  pixels below the screen, so "Take pup" on day 1 seems to do nothing, and the advice is out of view.
- **Should spring light a ground that it doesn't count?** README.md explains the count, but the page says
  "What's lit on the map is all that it will know next winter". In fjord 234, a pup that knew Old Claw and
  Groan had two grounds lit and named, beside "Grounds known: 1 of 4". More were lit than counted in 54 of
  86,806 springs.

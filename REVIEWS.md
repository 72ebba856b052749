# Reviews

## 2027-01-09, of 47e9540

Three small bugs were found, all in the page and none in the rules. Unless it says otherwise, each
input starts afresh in the first fjord, without the bear. F, P and S are the keys.

**Tried, in Chromium:** 3,420 random presses in 65 fjords, through both winters, with the bear and
without. A separate model agreed with every price, scent, count of fish, "Fish" offer, ending, and forecast
of fat and the bear. Also: 153 sizes of screen from 375 by 667 up, taps on holes and names, double clicks
and taps where a button is replaced, keys behind a dialog or held down, two tabs (one of them frozen, or
left and gone back to), full and blocked storage, damaged saves, and a save of 4,000 turns.

### Bugs

1. **On a small phone, a tap on a hole's name can swim to a different hole.**
   - Input: by touch at 375 by 667, press "Sleep in the den", and tap the middle of the name "Sigh".
   - Right: she goes to Sigh, as she does for a tap near either end of that name, or else nothing is spent.
     The player pointed at Sigh, and a swim takes just one press.
   - Seen: "She came up at Raven", for 9 strength. Undo takes it back. On day 2 of fjords 1 to 16, 8 of the
     224 names led to another hole, in 7 of the fjords. No tap on a hole's own middle did, nor did any name
     in six fjords at 390 by 844.
2. **"Start over" can bring back a fjord, or a choice of the bear, that the player has since left.**
   - Input: press Kettle, open the guide, press "Start over", and leave its question open. In a second tab,
     press "Brave the bear" and "Give up", and then F and S. The first tab shows that game behind its
     question. Press "Give up" there.
   - Right: the new game has the bear, since README.md says that every other way of starting keeps the
     choice. It would also do to say that the game has moved on, and change nothing.
   - Seen: the bear's game is erased, and the new one has no bear. With "Another fjord" in the second tab,
     the new game is in fjord 1, and the drawn fjord is gone.
3. **A tab that has missed a save goes on refusing presses by its old game.** The last ticket's closing note
   told of this too.
   - Input: press Kettle and "Fish". Add a turn that goes home and sleeps to the save, with no word to the
     tab, as `save_unheard` does in saves.tests. Press "Take pup", "Fish" and Kettle.
   - Right: the first press shows day 2, since README.md says that such a press "only brings it up to date".
   - Seen: it stays on day 1, and says "The pup is too young to swim until day 2." and then "She can't eat
     any more." In the saved game it's day 2, and she has 7 fat. Nothing is saved or lost. The missed save
     was staged: a tab that was really frozen, or gone back to, caught up by itself.

### For the owner to decide

- **May "Fish" say "They can get to no fish" when they can?** It shares the limit of a course that README.md
  names, but the ticket speaks of what the seal "can get to". Press Whisker, Moonwell, F, Moonwell, S, S, S,
  P, Cradle and Den three times, Cradle, S, Blue Eye, F, S, Blue Eye, F, Groan, S and P. She has 2 fat, and F
  says that they can get to no fish. Yet Cradle, Groan, Moonwell, Thimble and F feed her, with 11 strength
  left. In 600 won games, the model found "Fish" missing the nearest meal at 22 of 24,290 moments with the pup
  along.
- **May a press cost more than the same trip by hand?** README.md gives the limit only as a hole's being
  called too far. Press S, P, Cradle and Den four times, Cradle, S, F, S and P. Fox Step takes all 30 strength
  in one press, and 25 by Cradle, Moonwell and Blue Eye.
- **Should going back ask first?** It erases days of play at one press, and Undo then goes further back and
  doesn't restore them. "Go back to its mother" drops the young seal's winter and five days more. At 375 by
  667, spring's "Go back three days" comes up under the left of "Sleep here", so a second tap there after the
  night's animation went back to day 14.
- **Should a thin pup swim and lie out for nothing?** Its fat stops at 0 before the milk is added. Press
  Kettle, then "Fish" and "Sleep here" three times, and "Fish". The pup has 1 fat, and "Home to sleep" would
  leave it 3. Den, P, Cradle and "Sleep here" leave it 3 too, though it burns 3 and is given 3.
- **Should a damaged save be told of?** One that's cut short opens as a new game, and one with a refused
  turn opens just before that turn. Neither says a word. When a save fails there is a notice, but its
  "Dismiss" is dark on dark and can hardly be read.

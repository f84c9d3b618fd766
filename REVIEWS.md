# Reviews

## 2027-01-09, of 4409a52

### Bugs, worst first

**1. A double click in a dialog also makes a move on the planet behind it, which is saved.**

Input: in Chromium at 1280 by 800, with the Sea tool, double-click the middle of a button. The two
presses were 120 ms apart.

| Before | Double-click | What it did |
|-|-|-|
| Nothing saved, and Worlds open | Kiln | Opened Kiln with a sea on 35, and "1 piece used." |
| Kiln solved by a sea on 27 and a mountain on 44. Worlds open, from Dewdrop | Kiln | Dug a sea on 28, which broke the circuit |
| Kiln untouched, and "Take a hint?" open | Keep trying | Dug a sea on 97 |
| Your own world with a sea on 27, and Start over's question open | Keep it | Dug a sea on 97 |
| The same | Clear it | Cleared it and dug a sea on 92, so one Undo gave an empty world |

"Show the hint" does it too, and so does a double tap in Worlds on a phone. If a sea of the player's
is under the pointer, it's taken back.

Right answer: the button does its own job, and the player's pieces are otherwise as they were.
README.md says that "Keep trying" and "Keep it" change nothing, and that one Undo takes back Start over.
Nothing tells the player of the stray move. It counts against par, and Undo can't reach it after a
reload or a visit to another world.

**2. The panel and Show me can name a tile that can never be opened, when one piece opens another.**

Input: on Sash, dig a sea on 2, which is part of its par solution. Tiles 29, 17 and 5 get signs.

Right answer: the sentence and Show me go by tile 5. README.md says that they "go by the marked tile
that's easiest to open". Tiles 29 and 17 are old seas, which can't be changed. Tile 5 is ice at 5°, and
one village opens it, which takes the Larks from 38% to 61%. That village is in the par solution too.

What it did: "In Thunder, the way on is open water. Open a way round it." Show me turned to 29. A sea
on 4 or on 26 gives the same choice.

Two milder cases are on Kiln. With a mountain on 37, it names 59, which no one piece opens, though a sea
on 77 opens the marked tile 42. With a mountain on 35, it names 56, which no one piece opens, though
taking that mountain back opens the marked tile 35.

### For the owner to decide

Each of these was seen, and may be deliberate.

- **A hint can be forgotten, which gives back the third star.** The ticket says "helped for good".
  - With Kiln solved at par after a hint, a tab that still ran the version before the ticket opened
    another world. Kiln went from two stars to three, with no notice.
  - With the storage full, Hint still shows its hint, beside "Your changes couldn't be saved on this
    device." After a reload the world isn't helped.
  - Nor was it when the browser was killed a second after the hint.
- **Three stars from before a hint are kept** in the panel and in Worlds, beside "Helped by a hint."
  The ticket says that a helped world has two at most there. README.md gives the reason.
- **A slider earns stars as it passes.** On Halo with a sea on 61, one drag of the inner ring from 0°
  to 90° earns three stars, though the circuit is broken where the drag ends.
- **Advice can name a piece that does nothing.** On Candle with a village on 124, it says "too cold, at
  3°. Build a village beside it, or water some warmer land." That tile already has a village beside it,
  and more add nothing. After another on 137, the panel says the same.
- **One bad entry in the save costs every world and star.** A sea on tile 192 in Kiln's design starts
  the game afresh, with its notice. The old text is kept in the browser, but the page can't bring it back.
- **Sampled sunlight can be well out in the sandbox,** as README.md says. At tilt 3°, with the rings at
  0°, 5° and 0°, tile 99's card gives 2,244 hours a year, and a much finer sum gives 2,436.

### What was tried, and held

- A separate model of the rules agreed with the built page on 200 random worlds, 125 of them with two
  bands: whether each is broken, apart, able to meet or solved, and the season of a meeting.
- That model found no design under par on the first eight worlds, with rings at every stop. Its search
  of Reel found none either, but was stopped unfinished. The only ring that's wrongly called edge on is
  the one that README.md names.
- The panel's sentence and advice in 4,500 random worlds, and the signs after every first piece in
  every world. The arrows reach all 192 tiles.
- In Chromium: shortcuts and a held Enter at the hint's question, two tabs, a frozen tab, Back to a
  cached page, Undo after a slider, a drag that ends on a panel, a right click, "Home again" after a
  hint, a sandbox that's all sea or all villages, and four sizes of window. Nothing panicked.

## 2027-01-09, a second look, of 8a860b5

No code has changed since the review above, so its two bugs are still open.

### Bug

**1. On Reel, the advice says to take back the ring that the par solution needs.**

Input: on Reel, follow the first three hints, which are the middle ring at 60°, a sea on 2 and a sea on
58. Or make the same moves with no hint.

Right answer: advice that leads on, such as "Build a village beside it", which the sandbox gives for a
cold camp. The camp is one degree short, and all three villages are in stock. One on 46, beside the
camp, takes the Larks to 100%. It's part of the par solution, and it's the next hint.

What it did: with the Larks at 99% and the Herons at 100%, it said "They get round, but in Waking the
camp is too cold, at 7°. Take back what changed it." That's the only advice given. What changed the camp
is the ring. Taking it back breaks both circuits, to 30% and 70%, and the panel then says "Shade it with
a ring, or raise a mountain beside it."

It says the same with the mountain on 103 as well, when that village is the one move left to win at
par. So the free advice turns a player away from three stars, and the hint that corrects it costs one.

### For the owner to decide

Each of these was seen, and may be deliberate.

- **On a phone, a scroll that starts on a slider moves it, and that's saved.** At 390 by 844, on Halo
  solved by a sea on 61 and the inner ring at 45°, an upward swipe from the left of the slider scrolled
  the page, leaned the ring to −60° and broke the circuit. The sandbox's tilt goes the same way. A plain
  slider does this in Chromium too, and Undo takes it back.
- **A double click on "Add a ring" also leans the ring,** whose slider comes up under the pointer. On
  Halo at 1280 by 800, Middle gave a ring at 85° and Inner one at −15°, in place of 0°.
- **A village is advised where it can't be enough.** On Reel with the middle ring at 60° and a sea on 2,
  the panel says "too cold, at −10°. Build a village beside it, or water some warmer land." A village
  adds 6° at most.

### What was tried, and held

- Reel's par, which the last review left open. A new model searched every design of up to four pieces,
  with the ring in each orbit at every stop, and found no solution. It skipped only villages that give
  a broken band nowhere new to step.
- That model found 279 solutions at par on Tryst, and 160 on Sash, all of which have a ring. The built
  page agreed on a sample of 20 from each.
- The advice for each puzzle's par rings with every subset of its par pieces, which found the bug.
- README.md's gap, that no tile may be blamed. Of 59,500 routes in random worlds, 405 had no sign. All
  of those lasted the whole year, so "The year ends before they're home" was true.
- A tap goes to the tile that's drawn under it, to within 4 pixels at 1280 by 800. That was worked out
  from the tiles' outlines.
- In Chromium: "Home again" or Worlds opening in the middle of a drag, two mouse buttons at once, Undo
  in the middle of a slide, shortcuts on a slider and after the focused button has gone, and a double
  tap on Hint. With storage blocked, the game plays and says that it can't save.
- Every control can be reached in seven sizes of window, from 320 by 568 up, and the seasons run on
  after a window of one pixel. Memory stayed level over a walk of nearly five minutes. Nothing panicked.

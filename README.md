# A Small Ringed World

A puzzle on a pocket planet of 192 tiles. Its nomads follow spring, and you give them a way east
round the world that brings them home in a year. Seas water the land, mountains cool it, villages
warm it, and rings throw moving shadows that make cool belts. There are nine worlds, each with a par,
and a sandbox in which you set the tilt. The last three have two bands, who must also meet at a fair.

    stet run --watch    # serves it at http://127.0.0.1:8080
    stet test           # needs Node 22.15 or later, and Chromium
    stet prove

It's written in Stet, whose pages are experimental. It has only been tried in Chromium.

## How to play

Drag the planet to turn it, and tap a tile to place a piece. Another tap with the same tool takes
the piece back. The dotted line is the nomads' best trail. Signs mark where it breaks, and the panel
says why. Slide a ring to lean it. When the circuit is unbroken, press **Set out** to watch the year.
**?** opens the guide and lists the keys. If the planet has turned away from the keys' cursor, the
next arrow or Enter only brings it to the tile that the planet faces.

With two bands, the Larks' trail is dashed with round stops, and the Herons' is solid with square ones.
The overview then shows the world from both poles. Press a band in the panel to choose it. A pin
marks where they could meet, and a maypole marks the fair, where a walk slows down for the dancing.

**Hint** gives away one part of a solution. If that needs a ring or a piece that you've run out of, it
says to take one back first. Except on Dewdrop, it costs the world's third star, so a world's first hint
comes after a question, and "Keep trying" or Escape changes nothing.

In your own world, **Second camp** pitches or moves the Herons' camp on open land, and a tap on that
camp removes the band. So does Start over.

On a touch screen, a tap or a sideways drag sets a slider. A swipe up or down from any slider, the
seasons' too, scrolls the page and changes nothing else. If it sets off with a sideways hook, the
browser may not scroll.

When a press closes a dialog, or brings another control under the pointer, a second press there does
nothing for 0.7 seconds. That's within 10 pixels for a mouse, and 32 for a finger. Nor does a second
Enter or Space, after one that closes a dialog. Quick presses on the planet, or on one button such as
Undo, all count.

Undo lasts until you reload or open another world. **Start over** acts at once in the nine puzzles. In
your own world it asks first, and "Keep it" or Escape changes nothing. One Undo takes it back.

Your worlds and stars are kept in the browser. Every move is saved as it's made, a slider's too, but
a browser that's killed may lose the last minute's moves. If the save can't be read, the game starts
afresh and says so, in a notice that stays until you dismiss it or leave the page. A version from before
hints had a cost, as in a tab left open since then, forgets which worlds were helped when it saves.

## The rules

- **The globe.** Exactly twelve tiles have five neighbors and the rest have six, with no seam or edge.
- **Sunlight** comes from the tilt and the rings' shadows. It's totaled over each day, and over the
  year's 24 seasons. The shadow that's drawn comes from the same function.
  - A season has 365 hours. An hour counts in full under a sun of 100% that's overhead, and otherwise
    by the sun's strength and the sine of its height.
  - The year starts at the northern spring's equinox. Each season has the sun of its middle.
  - A tile gets the mean of the latitudes within 6.25° of its center, in whole hours. That mean is
    sampled, and "What's only tested" says how far out it can be.
- **A ring** passes 12% of the light that strikes it, and two in line pass 12% of that. Measured from
  the planet's center in planet radii, the inner ring runs from 1.22 to 1.56, the middle from 1.60 to
  1.94, and the outer from 1.98 to 2.32. Each leans about the line of the equinoxes, so it's edge on
  to the sun all year when its lean equals the tilt.
- **The sentence under a ring** says what that ring does alone, as if there were no others. The hours
  of sunlight that it takes from all the tiles are added up over the year. A tile's summer is seasons
  1 to 12 north of the equator, and 13 to 24 south of it, and the rest is its winter. The first of
  these that fits is shown:
  - It takes nothing: "Edge on to the sun, so it casts no shadow."
  - The tilt is 0°: "With no tilt, there's no summer or winter."
  - Two thirds or more is taken in summer: "It mostly shades the summer."
  - Two thirds or more is taken in winter: "It mostly shades the winter."
  - Otherwise: "It shades both summer and winter."
- **Vegetation** follows from a tile's sunlight for the year and its distance to water, and from
  nothing else. All but ice, barrens and desert are grazing.

  | Hours of sun | Next to water | Two tiles away | Further |
  |-|-|-|-|
  | Frozen, under 1,300 | Ice | Ice | Ice |
  | Cold, from 1,300 | Pinewood | Tundra | Barrens |
  | Cool, from 1,650 | Forest | Forest | Desert |
  | Warm, from 2,150 | Meadow | Steppe | Desert |
  | Hot, from 2,500 | Palm grove | Desert | Desert |

- **Temperature** follows the last four seasons' sun and the whole year's, and swings less on a
  coast. It's worked out in this order, rounding down:
  1. A tile's *pace* is six times its hours in this season and the three before.
  2. It *feels* 50% of its pace and 50% of its year's hours. On a sea or next to one, it feels 35%
     and 65%.
  3. Feeling 1,400 hours is 0°, and each 45 more or less is a degree.
  4. A mountain next to it takes off 5°, and two or more take 10°.
  5. If it's then under 8°, a village on it or next to it adds 6°, but stops at 8°. More villages
     add nothing.
- **The nomads** stay put or take one step as each season comes, and only to adjoining land that's
  mild in that season.
- **The advice.** A piece *opens* a tile if adding just that one, on empty land, lets the nomads be
  there in the season named. It's a sea, mountain or village of a kind that the world gives, even if
  you have none left. Rings, taking pieces back and what the piece does elsewhere don't count. So a
  tile that no piece opens may still be mended, and a piece that opens one may close another.
  - The panel's sentence and **Show me** go by a marked tile that a piece opens, if there is one.
  - For ice or dry land that only a village opens, it's "Build a village on it."
  - A village is only advised for a cold tile if one opens it. Otherwise it's "Water some warmer land,
    nearer the equator.", or "Move the camp." for a camp that's too cold in Waking in your own world.
  - A puzzle's camp that's unfit in Waking gets the first of these that opens it: "Build a village
    beside it.", "Raise a mountain beside it.", "Dig a sea beside it." If none does, it gets "Take
    back what changed it."
- **Two bands.** A world may have two, the Larks and the Herons. Each has its own camp, and keeps the
  rules for a step and a circuit. They may share any tile. The camps are on different tiles, and no
  piece goes on either.
- **A fair** is both bands spending the same season on the same village, each in the course of a
  circuit. A world with two bands is only solved, and only earns stars or "Home again", with a fair.
- **What you're told of two bands** is the first of these that fits:
  1. A circuit is broken. Each band has the trail and progress that it would have alone. The sentence,
     the signs and Show me are for a broken band, which is named. If both are broken, it's the Larks
     until you choose the Herons.
  2. A fair is possible: "The bands meet at the fair in SEASON."
  3. Both could spend a season on one tile that isn't a camp: "They could meet in SEASON. Build a
     village on the marked tile."
  4. Otherwise, the two different tiles where they can come nearest in one season are marked: "They
     never meet. At their nearest, in SEASON, they're N steps apart." Steps are over any ground.

  In 2 to 4, only circuits count. The trails pass through the fair or the marks in that season, and
  Show me turns to the place and the season. Ties go to the earliest season, then the lowest tile
  number, the Larks' first.
- **A hint** makes its world *helped*, for good. That's saved at once and holds in other tabs. It isn't
  a move, so Undo and Start over don't take it back, and it changes nothing on any other world.
  - No solution that's reached on a helped world earns more than two stars. In the panel and in "Home
    again", the line that gives par ends with "Helped by a hint."
  - Dewdrop's hints are free, and it's never helped. Nor is any world in a save from before hints had a
    cost. The advice, the signs, Show me and the pins are free everywhere.

The brief leaves these open, so they're choices:

- Mild is 8° to 22°. The nomads also need grazing or a village, and can't cross a mountain.
- A circuit starts at the camp, goes east right round the planet's axis, and is at the camp for the
  last season. A short loop near a pole counts, if they can get there and back.
- A tile is north or south of the equator by its center. What a ring takes is counted in the whole
  hours that the climate uses, so a shadow that the samples miss counts as none. That happens at one
  stop of the sliders: at tilt 1°, the inner ring at 0° is called edge on.
- When the year runs out, the longest wait that closed tiles explain is blamed. Those that are nearer
  home get signs, and so does the tile that the nomads move to after the wait, for what closes it in
  the season named.
- Among the marked tiles that a piece opens, or among them all if none does, the sentence and Show me
  go by the one that's fewest degrees from mild. Dryness counts as one more, and ice, seas and
  mountains come last. A tie goes to one that's nearer home.
- A world's old seas and mountains can't be changed. The sandbox has three rings and no other limit,
  and each puzzle gives a stock of pieces:

  | World | Seas | Mountains | Villages | Rings |
  |-|-|-|-|-|
  | Dewdrop | 10 | 0 | 0 | 1 |
  | Kiln | 8 | 6 | 0 | 0 |
  | Candle | 8 | 0 | 6 | 0 |
  | Halo | 8 | 0 | 0 | 1 |
  | Crown | 8 | 3 | 3 | 3 |
  | Topple | 8 | 4 | 4 | 1 |
  | Tryst | 8 | 0 | 2 | 0 |
  | Sash | 8 | 0 | 3 | 1 |
  | Reel | 8 | 3 | 3 | 1 |

- Par is the fewest pieces that solve a world. A search of every smaller design, which was run once
  on a separate model of these rules, found none. Rings count, except on Dewdrop, whose one ring is
  free in any orbit. Par earns three stars, or two on a helped world. Up to three more pieces earn two,
  and any more earn one.
  - With two bands, that search went up to two pieces on Tryst, three on Sash and four on Reel, with a
    ring at every stop of its slider. On Reel it skipped the designs that can't give a broken band
    anywhere new to step.
  - At par on Tryst, each band keeps to its own side of the equator but for the fair. At par on Sash
    and on Reel, both circuits need the ring.
- Stars that have been earned are never lost, even to a hint. A world that had three before its first
  hint keeps them in the panel and in Worlds, and the question says so. It's still helped, so "Home
  again", which rates the solution that was walked, gives two at most.
- If another tab solves the world while "Take a hint?" is open, there's no hint to show, so a yes costs
  nothing.
- Changing the world, or jumping to another season, ends a walk. The nomads start again from the camp.
- A band keeps the trail that it would take alone, if that passes the fair or its mark in the season.
- A choice of band lasts until you reload, open another world or remove the Herons. A walk keeps that
  band in view, and the other once it has stopped. If two marks are too far apart to be seen at once,
  Show me turns to that band's.
- On a walk, a band stops where its trail breaks. The year then stops too, when the other band has
  gone as far as it can.

## What's proved

The proofs are about the rules. They start from a world and the hours of sun under its sky. Working
out those hours is only tested. So is the page: which move a tap makes, what's drawn and said, and
what's stored in the browser and read back. Its one proved part is under "The two questions".

**The land**

- The globe has twelve pentagons and 180 hexagons, and is in one piece with no seam or edge. The build
  checks every tile for this.
- A world's climate comes from its own pieces and its own sky, and never from another's sunlight.
- Each tile's vegetation is what the table above gives for its year's sunlight and its true distance
  to water. Nearer water never takes away grazing.
- Each tile's temperature in each season is what the five steps above give, and its year's hours are
  the total of its seasons'. Less sun never warms a tile, and a piece changes no temperature beyond
  its neighbors.
- Given the hours that a ring takes from summer and from winter, its sentence is chosen by the list
  above. It's never said to mostly shade the half that loses less. Adding up those hours is only tested.

**A band's route**

- A band only stays put or steps to a tile that touches its own. Where it spends a season is mild then,
  and has grazing or a village. No route enters a sea or a mountain.
- A route is called a circuit only if it is one, and if the band has any circuit, one is found. The
  progress figure is 100% just then.
- A year's walk that ends at the camp counts as a circuit just when it really goes east round the
  planet's axis. Rounding never changes that answer.
- A broken trail only stops before the year's end if every step nearer home is closed. Measuring the
  distance to home is only tested.
- Each tile that's blamed for a broken trail is closed in the season named, for the reason given.
- If a wait is blamed, the nomads stay put just as long as is said, counting from the season named. If
  they then move on, the tile that they go to is blamed too.
- The pieces that are found to open a marked tile are just those that do, of all that could go
  anywhere in the world. If there's one for any marked tile, the panel is given such a tile first.
- The advice for a closed tile only names a village if one opens that tile. Where it says to build, and
  that a village is advised whenever it should be, are only tested.
- It isn't proved that any tile is blamed at all, or that the rest of the advice helps.

**Two bands**

- A world with two bands is called solved just when a fair is possible, and its routes are then two
  true circuits that meet at it. With one band, it's solved just when there's a circuit.
- While a circuit is broken, each band has the route that it would have alone, and the panel is given
  a broken band. If both are broken, it's the one that was chosen.
- When both have circuits, the routes pass through the fair or the marks in the season named. No two
  circuits do better by the list under "What you're told of two bands", ties included. Counting the
  steps between two tiles is only tested.
- The tile where "they could meet" is open land and no camp, and a village there makes a fair, if
  nothing else changes.

**Moves**

- A world never has more pieces or rings than its stock. Old seas and mountains are never covered,
  and each camp is always on open land of its own.
- A move of a piece, a ring, the tilt or a camp is accepted just when the rules allow it, and changes
  nothing else. A refused one changes nothing. Counting how many pieces are left is only tested, and
  so is Undo.

**Stars and hints**

These hold only while the save does. A browser that's killed or whose storage is full can forget a
hint or a result. A tab that still runs the version from before hints had a cost erases every hint
when it saves. A world whose hint is forgotten can have three stars.

- A world keeps the stars of its best solution, by the rule for par above. No move loses a star, or
  changes another world. Counting the pieces used, and that the page records just the worlds that are
  solved, are only tested.
- Recording a hint makes its world helped, and no move takes that back. It changes no stars, no pieces
  and no other world. On Dewdrop it changes nothing.
- A helped world that lacks the third star never gains it. That a hint is recorded before it shows,
  and that a world with no hint counts as unhelped, are only tested.

**The two questions**

- The page only records a hint, and only clears your own world, after a question has been answered yes.
  That's proved of the one step that does each. That nothing else does the same, and that it was the
  right question, are only tested.

## What's only tested

- The amounts of sunlight. They're compared with the textbook formula, and with a separate, much finer
  sum, in fine_sum.tests. Each ring's edges and the light that it passes are compared with figures
  worked out by hand.
- How far out the sunlight can be. It's sampled every 2.5° of latitude and 60 times a day, so a thin
  shadow can be missed or overcounted. The tests hold a tile's hours in a season to these limits:

  | Sky | Out by under | At worst, that adds up to about |
  |-|-|-|
  | No rings | 0.6 hours | |
  | The nine worlds, at any stop of the sliders | 13 hours | 45 hours in a year, and 2° |
  | The sandbox, at any stop of the sliders | 25 hours | 195 hours in a year, and 8° |

  A typical error is under an hour. The tests try generated skies, and the worst ones from a sweep of
  every tilt and stop, which was run once and also gave the last column. The worst of all is at tilt
  3°, with the rings at 0°, 5° and 0°, where the tiles by the equator are too cold.
- The sentence under a ring, which is compared with a plain sum of what the tiles lose, under
  generated skies and at every stop of the sliders in each world as it starts.
- Each world's stock, that it can be solved at par, and the hints.
- That a band keeps its own trail when that passes the meeting. This and the meeting itself are
  compared with a slow model, in fair_model.tests.
- Which broken trail is shown, which wait and which other closed tiles are blamed, the rest of their
  order, and the advice's words. The order, and the advice about villages and a puzzle's camp, are
  compared with a slow model, in advice_model.tests. No puzzle is known whose camp needs a mountain or
  a sea, so those two sentences are only tried on made-up tiles.
- Everything on the page: the drawing, dragging, pinching, the keys, Undo, saving and two tabs at once.
  The tests read back figures, and pixels of the canvas. One checks that each world shows its own
  climate and progress.
- That a double press or a scroll makes no stray move. The tests press the buttons of seven screens
  twice, by mouse and by finger, and swipe from every slider, in Chromium's imitation of a phone.
- That every move is saved. The tests make each kind of move, and after each event of any test, the
  world that's showing is compared with the one that's saved. They also open damaged saves, and one
  that an earlier version wrote.
- That no hint shows on a world that isn't helped, except Dewdrop. That too is checked after each event
  of any test.

No rule rests on a check at run time.

## The code

It's all in site/src. rules/ has the rules and their claims, and knows nothing of the page. state/
has what the page knows, picture/ draws on the canvas, and views/ has the panels.

Of Stet's parts, it uses the look, icons, dialog, toasts, tooltips, shortcuts, extra/gestures and
extra/undo. It leaves extra/zoomable, which pans a flat picture with edges and can't turn a ball,
and widgets/tabs, since a lens recolors the planet and has no panel of its own. It also leaves
gestures.Taps, which knows a double tap only once it has lifted, when a slider has already moved.

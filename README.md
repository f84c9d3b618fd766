# A Small Ringed World

This is a puzzle game on a pocket planet. Its nomads follow spring, and you give them a way east
round the world that brings them home in a year. You dig seas to water the land, raise mountains to
cool it, build villages to warm it, and lean rings whose shadows make cool belts.

There are nine puzzles, and a world of your own to build as you like. The last three puzzles have
two bands of nomads, who must also meet at a fair.

## Start it

The game is a web page written in Stet, whose pages are experimental. You need Stet, and Node 22.15
or later. Run this in the project's folder:

    stet run --watch

Then open http://127.0.0.1:8080. The game has only been tried in Chromium.

## Solve your first world

A new game opens on Dewdrop, with the **Sea** tool chosen. Hints are free on this world.

1. Find the dashed gold line, which is the nomads' best trail. The panel says that it goes 19% of
   the way round, and why it stops: "In Long Evenings, the way on is too dry to graze."
2. Press **Hint**. The planet turns to a tile with a gold star. Tap that tile to dig a sea. The land
   round it turns green, but the trail doesn't reach that far yet.
3. Press **Hint** again, and tap the new starred tile. The panel now reads "The circuit is
   unbroken." and "2 pieces used. Par is 2.", and you have three stars.
4. Press **Set out**, and watch the nomads walk their year. After a little over 20 seconds, "Home
   again" greets them. Press **Next: Kiln** to go on.

From Kiln on, a hint costs the third star, so try the panel's advice first, and press **Show me** to
see the tile that it means. **?** opens the guide and lists the keys.

That's all you need to play. The rest is for reference: [the rules](#the-rules),
[what's proved](#whats-proved), [what's only tested](#whats-only-tested) and [the code](#the-code).

## The rules

### Worlds and pieces

The planet has 192 tiles. Exactly twelve have five neighbors and the rest have six, with no seam or
edge. A tile is north or south of the equator by its center.

A world's old seas and mountains can't be changed, and no piece goes on a camp. Each puzzle gives a
stock of pieces. Your own world gives three rings and has no other limit, and there you also set the
tilt and move the camp.

| World | Seas | Mountains | Villages | Rings |
|-|-|-|-|-|
| Dewdrop | 10 | 0 | 0 | 1 |
| Kiln | 8 | 6 | 0 | 0 |
| Candle | 8 | 0 | 6 | 0 |
| Halo | 8 | 0 | 0 | 1 |
| Crown | 8 | 3 | 3 | 3 |
| Topple | 8 | 4 | 4 | 1 |
| Tryst | 8 | 0 | 2 | 0 |
| Sash | 8 | 0 | 3 | 1 |
| Reel | 8 | 3 | 3 | 1 |

### Sunlight and rings

Sunlight comes from the tilt and the rings' shadows, and the shadow that's drawn is worked out in
the same way. It's totaled over each day, and over the year's 24 seasons.

- The year starts at the northern spring's equinox, and each season has the sun of its middle.
- A season has 365 hours. An hour counts in full under a sun of 100% that's overhead, and otherwise
  by the sun's strength and the sine of its height.
- A tile gets the mean of the latitudes within 6.25° of its center, in whole hours. That mean is
  sampled, so it [can be out](#whats-only-tested).

A ring passes 12% of the light that strikes it, and two in line pass 12% of that. In planet radii
from the planet's center, the inner ring runs from 1.22 to 1.56, the middle from 1.60 to 1.94, and
the outer from 1.98 to 2.32. Each leans about the line of the equinoxes, so it's edge on to the sun
all year when its lean equals the tilt.

The sentence under a ring goes by the hours that it would take from all the tiles in a year, if
there were no other ring. Summer is seasons 1 to 12 in the north and 13 to 24 in the south, and the
rest is winter. The first row that fits is shown:

| When | The sentence |
|-|-|
| It takes nothing | "Edge on to the sun, so it casts no shadow." |
| The tilt is 0° | "With no tilt, there's no summer or winter." |
| It takes two thirds or more in summer | "It mostly shades the summer." |
| It takes two thirds or more in winter | "It mostly shades the winter." |
| Otherwise | "It shades both summer and winter." |

Those are the whole hours that the climate uses, so a shadow that the samples miss counts as none.
That happens at one stop of the sliders: at tilt 1°, the inner ring at 0° is called edge on.

### Vegetation and temperature

Vegetation follows from a tile's sunlight for the year and its distance to water, and from nothing
else. All but ice, barrens and desert are grazing.

| Hours of sun | Next to water | Two tiles away | Further |
|-|-|-|-|
| Frozen, under 1,300 | Ice | Ice | Ice |
| Cold, from 1,300 | Pinewood | Tundra | Barrens |
| Cool, from 1,650 | Forest | Forest | Desert |
| Warm, from 2,150 | Meadow | Steppe | Desert |
| Hot, from 2,500 | Palm grove | Desert | Desert |

A tile's temperature in a season is worked out in this order, rounding down:

1. Its *pace* is six times its hours in this season and the three before.
2. It *feels* 50% of its pace and 50% of its year's hours. On a sea or next to one, it feels 35% and
   65%.
3. Feeling 1,400 hours is 0°, and each 45 more or less is a degree.
4. A mountain next to it takes off 5°, and two or more take 10°.
5. If it's then under 8°, a village on it or next to it adds 6°, but stops at 8°. More villages add
   nothing.

### The nomads

As each season comes, the nomads stay put or take one step to an adjoining tile. They can only spend
a season on land that's *mild* then, from 8° to 22°, and has grazing or a village. They can't cross
a sea or a mountain. A tile that they can't be on is *closed* in that season.

A *circuit* starts at the camp, goes east right round the planet's axis, and is at the camp for the
last season. A short loop near a pole counts, if they can get there and back. A world with one band
is solved when it has a circuit.

### Signs and advice

When the circuit is broken, *signs* stand on the closed tiles that are to blame. The panel calls
them "marked tiles". If the year runs out, the longest wait that closed tiles explain is blamed.
Those that are nearer home get signs, and so does the tile that the nomads move to after the wait,
for what closes it in the season named.

A piece *opens* a tile if adding just that one, on empty land, lets the nomads be there in the
season named. It's a sea, mountain or village of a kind that the world gives, even if you have none
left. Rings, taking pieces back and what the piece does elsewhere don't count. So a tile that no
piece opens may still be mended, and a piece that opens one may close another.

The panel's sentence and **Show me** go by one sign. Tiles that a piece opens come first, and then
those that are fewest degrees from mild. Dryness counts as one degree more, and ice, seas and
mountains as more than any other. A tie goes to a tile that's nearer home.

- Ice or dry land that only a village opens gets "Build a village on it."
- A cold tile that a village opens gets "Build a village beside it, or…". The advice says so even if
  only a village *on* the tile would open it.
- Any other cold tile gets "Water some warmer land, nearer the equator." If it's a camp that's too
  cold in Waking in your own world, it gets "Move the camp."
- A puzzle's camp that's closed in Waking instead gets the first of these that opens it: "Build a
  village beside it.", "Raise a mountain beside it." or "Dig a sea beside it." If none does, it gets
  "Take back what changed it."

### Two bands

A world may have two bands. The Larks' trail is dashed with round stops, and the Herons' is solid
with square ones. The overview then shows the world from both poles. Each band has a camp on a tile
of its own, and keeps the nomads' rules. They may share any tile. In your own world, **Second camp**
pitches or moves the Herons' camp on open land. A tap on that camp removes the band, and so does
Start over.

A *fair* is both bands spending the same season on the same village, each in the course of a
circuit. Only a fair solves a world with two bands, and earns stars or "Home again". You're told the
first of these that fits:

1. A circuit is broken. Each band has the trail and progress that it would have alone. The sentence,
   the signs and Show me are for a broken band, which is named. If both are broken, it's the one
   that's chosen.
2. A fair is possible, and a maypole stands there: "The bands meet at the fair in SEASON."
3. Both could spend a season on one tile that isn't a camp, and it gets a *pin*: "They could meet in
   SEASON. Build a village on the marked tile."
4. Otherwise, the two different tiles where they can come nearest in one season get pins: "They
   never meet. At their nearest, in SEASON, they're N steps apart." Steps are over any ground.

In 2 to 4, only circuits count. Ties go to the earliest season and then the lowest tile number, the
Larks' first. Each trail passes the fair or its pin in that season, and a band keeps the trail that
it would take alone if that does. Show me turns to the place and the season, or to the chosen band's
pin if two are too far apart to be seen at once.

The Larks are chosen until you press the other band in the panel. A choice lasts until you reload,
open another world or remove the Herons.

### Walks

**Set out** walks the year, and a walk slows down at the fair for the dancing. A band stops where
its trail breaks, and the year stops too when any other band has gone as far as it can. The view
keeps with the band that the panel is for, and with the other once that one has stopped. Changing
the world, or jumping to another season, ends a walk, and the nomads start again from the camp.

### Stars and hints

*Par* is the fewest pieces that solve a world. Rings count, except on Dewdrop, whose one ring is
free in any orbit. Par earns three stars, up to three more pieces earn two, and any more earn one.
Stars that have been earned are never lost. At par on Tryst, each band keeps to its own side of the
equator but for the fair. At par on Sash and on Reel, both circuits need the ring.

**Hint** gives away one part of a solution. If that needs a ring or a piece that you've run out of,
it says to take one back first.

- A hint makes its world *helped* for good, and no solution that's reached there afterward earns
  more than two stars. In the panel and in "Home again", the line that gives par ends with "Helped
  by a hint."
- A world's first hint comes after a question, and "Keep trying" or Escape changes nothing. If
  another tab solves the world while the question is open, there's no hint to show, so a yes costs
  nothing.
- A world that already had three stars keeps them in the panel and in Worlds, and the question says
  so. "Home again" rates the solution that was walked, so it gives two at most.
- A hint isn't a move, so Undo and Start over don't take it back. It's saved at once, holds in other
  tabs, and changes nothing on any other world.
- Dewdrop's hints are free, and it's never helped. The advice, the signs, Show me and the pins are
  free everywhere.

### Controls

Drag the planet to turn it, tap a tile to place a piece, and slide a ring to lean it. Another tap
with the same tool takes a piece back. If the planet has turned away from the keys' cursor, the next
arrow or Enter only brings the cursor to the tile that the planet faces.

Undo lasts until you reload or open another world. **Start over** acts at once in a puzzle. In your
own world it asks first, and "Keep it" or Escape changes nothing. One Undo takes it back.

On a touch screen, a tap or a sideways drag sets a slider. A swipe up or down from any slider, the
seasons' too, scrolls the page and changes nothing else. If it sets off with a sideways hook, the
browser may not scroll.

When a press closes a dialog, or brings another control under the pointer, a second press there does
nothing for 0.7 seconds. That's within 10 pixels for a mouse, and 32 for a finger. Nor does a second
Enter or Space, after one that closes a dialog. Quick presses on the planet, or on one button such
as Undo, all count.

### Saving

Your worlds and stars are kept in the browser, and every move is saved as it's made, a slider's too.
If the save can't be read, the game starts afresh, and says so in a notice that stays until you
dismiss it or leave the page.

A browser that's killed may lose the last minute, and one whose storage is full can forget a hint or
a result. A save that has no record of hints leaves every world unhelped, and a tab that runs a
version with free hints erases that record when it saves. A world whose hint is forgotten can have
three stars.

## What's proved

Stet's prover has checked these for every input. The proofs are about the rules, and start from a
world and the hours of sun under its sky. Working out those hours is only tested, and so is all of
the page but the last point here. No rule rests on a check at run time.

**The land**

- The globe is in one piece, and has the shape that's given above. The build checks every tile.
- A world's climate comes from its own pieces and its own sky.
- Each tile's vegetation follows the table, by its true distance to water. Nearer water never takes
  away grazing.
- Each temperature follows the five steps, and a tile's hours for the year are the total of its
  seasons'. Less sun never warms a tile, and a piece changes no temperature beyond its neighbors.
- Given the hours that a ring takes from summer and from winter, its sentence follows the table.
  It's never said to mostly shade the half that loses less. Adding up those hours is only tested.

**A band's route**

- A band only stays put or steps to an adjoining tile, and never spends a season on a closed one.
- A route is called a circuit only if it is one, and if the band has any circuit, one is found. The
  progress figure is 100% just then.
- A year's walk that ends at the camp counts as a circuit just when it really goes east round the
  axis, whatever the rounding.
- A broken trail only stops before the year's end if every step nearer home is closed. Measuring the
  distance to home is only tested.

**Signs and advice**

- Each tile with a sign is closed in the season named, for the reason given. It isn't proved that
  any tile gets one.
- If a wait is blamed, the nomads stay put just as long as is said, counting from the season named.
  If they then move on, the tile that they go to has a sign.
- The pieces that are found to open a sign's tile are just those that do. If any sign has one, the
  panel is given such a sign first.
- The advice for a closed tile only names a village if one opens that tile. It isn't proved that the
  rest of the advice helps.

**Two bands**

- A world with two bands is called solved just when a fair is possible, and its routes are then two
  true circuits that meet at it. With one band, it's solved just when there's a circuit.
- While a circuit is broken, each band has the route that it would have alone, and the panel is
  given a broken band. If both are broken, it's the one that was chosen.
- When both have circuits, the routes pass the fair or the pins in the season named, and no two
  circuits do better, ties included. Counting the steps between two tiles is only tested.
- The tile where "they could meet" is open land and no camp, and a village there makes a fair, if
  nothing else changes.

**Moves**

- A world never has more pieces or rings than its stock. Old seas and mountains are never covered,
  and each camp is always on open land of its own.
- A move of a piece, a ring, the tilt or a camp is accepted just when the rules allow it, and
  changes nothing else. A refused one changes nothing. Counting how many pieces are left is only
  tested.

**Stars and hints, for as long as [the save](#saving) lasts**

- A world keeps the stars of its best solution. No move loses a star, or changes another world.
  Counting the pieces used, and that the page records just the worlds that are solved, are only
  tested.
- Recording a hint makes its world helped, which no move takes back. It changes no stars, no pieces
  and no other world. On Dewdrop it changes nothing.
- A helped world that lacks the third star never gains it. That a world with no hint counts as
  unhelped is only tested.

**The two questions**

- The page only records a hint, and only clears your own world, after a question has been answered
  yes. That's proved of the one step that does each. That nothing else does the same, and that it
  was the right question, are only tested.

## What's only tested

- **The amounts of sunlight** are compared with the textbook formula and a much finer sum, and each
  ring's shadow with figures worked out by hand.
- **The error in the sunlight** comes from sampling it every 2.5° of latitude and 60 times a day,
  which can miss or overcount a thin shadow. It's typically under an hour. The tests hold a tile's
  hours in a season to these limits, under generated skies and the worst ones from a sweep of every
  tilt and stop:

  | Sky | Out by under | At worst in that sweep, about |
  |-|-|-|
  | No rings | 0.6 hours | |
  | The nine puzzles, at any stop of the sliders | 13 hours | 45 hours in a year, and 2° |
  | Your own world, at any stop of the sliders | 25 hours | 195 hours in a year, and 8° |

  The worst of all is at tilt 3°, with the rings at 0°, 5° and 0°, where the tiles by the equator
  are too cold.
- **The sentence under a ring** is compared with a plain sum of what the tiles lose.
- **Each puzzle** is tested for its stock, its hints, and that it can be solved at par. That nothing
  beats par is neither proved nor tested here. It rests on a search of every smaller design, with a
  ring at every stop, on a separate model of the rules. On Reel, that skipped the designs that can't
  give a broken band anywhere new to step.
- **Where two bands meet,** and that a band keeps its own trail when it can, are compared with a
  slow model.
- **The trail, signs and advice** for a broken circuit are tested on examples. The signs' order, and
  the advice about villages and a puzzle's camp, are also compared with a slow model. No puzzle is
  known whose camp needs a mountain or a sea, so those two sentences are only tried on made-up
  tiles.
- **The page** is tested by reading back its words, its figures and pixels of the canvas. That
  covers the first world above, each world's climate, the controls, Undo and two tabs at once.
- **Double presses and scrolls** are tried on seven screens and every slider, by mouse and in
  Chromium's imitation of a phone.
- **Saving** is tried with each kind of move, with damaged saves, and with one from an earlier
  version. After each event of any test, the world that's showing has to be the one that's saved.
- **That a hint is recorded before it shows,** except on Dewdrop, is checked after each event too.

## The code

    stet prove    # proves the claims
    stet test     # runs the tests, which need Chromium

It's all in site/src. rules/ has the rules and their claims, and knows nothing of the page. state/
has what the page knows, starting from game.stet. picture/ draws on the canvas, and views/ has the
panels. The page's tests go by subject. They play through player.tests, read through screen.tests,
and build worlds with rules/helpers.tests.

The spec functions, and the slow models in fine_sum.tests, fair_model.tests and advice_model.tests,
repeat the code on purpose. Keep them apart from it, so that one slip can't change both.

Of Stet's parts, the page uses the look, icons, dialog, toasts, tooltips, shortcuts, extra/gestures
and extra/undo. It leaves extra/zoomable, which pans a flat picture with edges and can't turn a
ball, and widgets/tabs, since a lens recolors the planet and has no panel of its own. It also leaves
gestures.Taps, which knows a double tap only once it has lifted, when a slider has already moved.

# Notes

## Open questions
None.

## Rules that must always hold

### The clerk
- The clerk goes by the recorded times alone, and never sees where the giant is. His advice on a
  bell comes from the patch alone.
- The patch is exactly the cells where one footstep could have made the recorded times, each within
  its stated error, and the footstep that was timed is always inside it. That holds however badly
  the glasses are placed, and whatever bells are sounding.

### The carts, the hay and the glasses
- A cart never drives into the patch or its margin, and a cart outside them is never surprised.
- No hay appears or vanishes: each stack is standing, on a cart, in the barn, flattened or spilled.
- No glass is lost or doubled by moving it, and a dry glass tells the clerk nothing.

### Bells and errands
- A bell draws the giant exactly when he's within its earshot at the moment when it's rung.
- No day has more than two rings, or two at one house.
- `!` never adds an errand or drops one, and the errands that it passes keep their order. Straight
  after an order, it never hurries any errand but the one that was asked for.

### The screen
- Wherever the survey shows a grade, it reads as that cell's true grade, on any terminal.
- Whenever the panel lists errands, it shows the first and the last, within 80 by 24.

## Other rules
These are the rules that neither SPEC.md nor README.md gives.

### The week and the clock
- The goal is the same on every seed. The other verdicts change at 260 and 380 loads.
- Nothing is saved. The week that `n` starts has the next seed, and the lowest follows the highest.
- Nothing moves or dries overnight, during a pause, or while the window is too small.

### The giant
- He steps to a touching cell every 1.4 to 2 seconds, and often heads for hay. He never steps on a
  building. Cells that share only a corner still touch, and are "beside" each other.
- Once he hears a bell he stops stumbling, and chance only settles ties between his steps toward it.
  When he's free of it, he goes on to wherever he was heading.

### Tremors and the patch
- Shaking goes in a straight line, whatever is in the way, and reaches the whole valley. The time
  that it takes is rounded down to a whole millisecond.
- A recorded time is off by a random amount within its error.
- A glass misses a footstep if it's set down after the shaking has passed or the clerk has reported,
  or if it's fetched or dries up before the shaking gets there.
- The clerk goes by the latest footstep alone, and the previous patch stands until he reports. With
  fewer than two tremors the patch is the whole valley, and every cart stops.

### The carts and the hay
- A field has room for six stacks, starts with three, and gains one every 4 seconds. Each cart hauls
  only its own farm's hay, and takes a step every 250 ms.
- A footstep on or beside a cart surprises it. The cart spills its load, and stops for 2.5 seconds.
  It isn't surprised again in that time.
- A cart in the patch or the margin makes for the nearest clear cell that it can reach without going
  from the margin into the patch, and stays put if there's none. Any other cart goes around them, or
  waits where it is if there's no way to its goal.
- A false alarm is counted for each cart, at each footstep, that the clerk stops and that a patch of
  just the true cell wouldn't have stopped.

### The glasses and the jug
- There are three glasses on Monday, a fourth on Wednesday and a fifth on Saturday.
- A glass lasts 60 seconds, or 30 in the sun. A third of the sills are sunny, chosen each morning.
- The jug fills three glasses. The player goes to the well unasked when it's empty, or when there
  are no errands. A fetched glass is emptied.

### Errands
- The player takes a step every 150 ms.
- `!` works whenever errands can be ordered, and leaves the clock and an open survey as they are. A
  fill that's put first still waits for water.
- `!` may move a fill past a fetch at the same house, or the reverse. That can change where the
  glasses end up, which the survey shows, or leave the same fill on the list twice in a row.

### Bells
- A ring is an errand that needs no water and no glass. One that's still on the list at night counts
  toward the next day. Unused rings are lost.
- In the list of bells, a house's letter in either case orders a ring, whatever the clerk said, and
  `q` works as usual. The map shows the patch beside the list, and a survey that was open comes back
  afterward.

### Keys and refusals
- "Any key" includes Ctrl and Alt keys, and Shift with Tab or an arrow. They close the help, the
  question before quitting and the list of bells, and order nothing. Ctrl-C still quits, and Ctrl-Z
  suspends as well as closing them.
- A refusal shows until the next key, for three seconds of the day's clock, or until evening. A `!`
  that leaves it showing doesn't lengthen that. A key with one of those modifiers leaves it showing
  too, but still counts as the next key, so a `!` after that acts on the last errand.
- Keys still work in a window that's too small.

### The map and the panel
- A glass that was rippling stays so during a pause. From evening until the next day's clock moves
  it shows its level, and then what's left of the ripple.
- A sounding bell's mark takes the place of its glass's level or ripple, on the survey's map too,
  and keeps its color. The panel still shows the level.
- Without colors, a building, a field, a cart or the player is in reverse video while it's in the
  patch. Its cell doesn't show the margin, or the survey's grade.
- On the evening's trail, a flattened stack that still lies there shows as `__`, whichever day it
  fell and even under a cart or the player. Footprints cover all else, including a new stack. `Zz`
  marks where he sleeps, whatever lies there.
- When the errands don't all fit in the panel, the `then` line has as many whole ones from the start
  as there's room for, then `…`, and then the last.
- The day's screen gives the key `!` while two or more errands are listed.

### The survey
- It supposes that each glass is timed perfectly, so a real patch may be larger or smaller. Its
  grades ignore bells, and its legend leaves out the patch and the margin.
- Woods, ponds and uncleared farms show the panel's mark for their grade, as meadow does, with 256
  colors too.

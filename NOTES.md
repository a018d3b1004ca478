# Notes

## Open questions
None.

## Rules that must always hold
1. Bell or no bell, the patch is exactly the cells where one footstep could have made the recorded
   times, each within its stated error.
2. The clerk goes by the recorded times alone, and never sees where the giant is. His advice on a
   bell comes from the patch alone.
3. The footstep that was timed is always inside the patch, however badly the glasses are placed and
   whatever bells are sounding.
4. A cart never drives into the patch or its margin, and a cart outside them is never surprised.
5. No hay appears or vanishes: each stack is standing, on a cart, in the barn, flattened or spilled.
6. No glass is lost or doubled by moving it, and a dry glass tells the clerk nothing.
7. A bell draws the giant exactly when he's within its earshot at the moment when it's rung.
8. No day has more than two rings, or two at one house.
9. `!` never adds an errand or drops one, and the errands that it passes keep their order.
10. A week without `!` plays exactly as it did before the game had that key.
11. `!` straight after an order never hurries any errand but the one that was asked for.
12. Wherever the survey shows a grade, it reads as that cell's true grade, on any terminal.
13. Whenever the panel lists errands, it shows the first and the last, within 80 by 24.

## Other rules
- Shaking goes in a straight line at 40 ms a cell, rounded down to a whole millisecond, whatever is
  in the way. It reaches the whole valley.
- A glass is timed to ±70 ms, or ±140 ms in its last third. A recorded time is off by a random
  amount within that error. A glass misses a footstep if it's set down after the shaking has passed
  or the clerk has reported, or if it's fetched or dries up before the shaking gets there.
- The clerk redraws the patch when the shaking has reached the last wet glass. Until then, the
  previous patch stands. He goes by the latest footstep alone. With fewer than two tremors the patch
  is the whole valley, and every cart stops.
- The giant steps to a touching cell every 1.4 to 2 seconds, and often heads for hay. He flattens a
  stack that he steps on, which shows at once. He never steps on a building.
- A footstep on or beside a cart surprises it. The cart spills its load, and stops for 2.5 seconds.
  It isn't surprised again in that time.
- The margin is two cells deep: one for the next step, and one for the surprise.
- A cart in the patch or the margin makes for the nearest clear cell that it can reach without going
  from the margin into the patch, and stays put if there's none. Any other cart goes around them, or
  waits where it is if there's no way to its goal.
- A false alarm is counted for each cart, at each footstep, that the clerk stops and that a patch of
  just the true cell wouldn't have stopped. The count is shown all day.
- A field has room for six stacks, starts with three, and gains one every 4 seconds. Each cart hauls
  only its own farm's hay.
- A glass lasts 60 seconds, or 30 in the sun. A third of the sills are sunny, chosen each morning.
- There are three glasses on Monday, a fourth on Wednesday and a fifth on Saturday.
- The jug fills three glasses. The player goes to the well unasked when it's empty, or when there
  are no errands. A fetched glass is emptied.
- `!` works whenever errands can be ordered, and leaves the clock and an open survey as they are.
  The player turns at the next step, but a fill still waits for water. The last errand can't go
  first with fewer than two errands. The day's screen gives the key while two or more are listed.
- A refusal shows until the next key, for three seconds of the day's clock, or until evening. A `!`
  that leaves it showing doesn't lengthen that. A key with Ctrl or Alt, or Shift with Tab or an
  arrow, leaves it showing too, but still counts as the next key, so a `!` after that acts on the
  last errand.
- `!` may move a fill past a fetch at the same house, or the reverse. That can change where the
  glasses end up, which the survey shows, or leave the same fill on the list twice in a row.
- When the errands don't all fit in the panel, the `then` line has as many whole ones from the start
  as there's room for, then `…`, and then the last.
- The player takes a step every 150 ms, and a cart every 250 ms.
- Nothing moves or dries overnight, during a pause, or while the window is too small. A glass that
  was rippling stays so during a pause. From evening until the next day's clock moves it shows its
  level, and then what's left of the ripple. Keys still work in a small window.
- The survey supposes that each glass is timed perfectly, so a real patch may be larger or smaller.
  Its grades ignore bells, and its legend leaves out the patch and the margin. Woods, ponds and
  uncleared farms show the panel's mark for their grade, as meadow does, with 256 colors too.
- Without colors, a building, a field, a cart or the player is in reverse video while it's in the
  patch. Its cell doesn't show the margin, or the survey's grade.
- Earshot is up to and including 10 cells from the house, in a straight line. The clerk says "sure"
  if all of his patch is within it, "too far" if none is, and otherwise "maybe". The giant may have
  moved on by the time the bell is rung.
- "Any key" includes Ctrl and Alt keys, and Shift with Tab or an arrow. They close the help, the
  question before quitting and the list of bells, and order nothing. Ctrl-C still quits, and Ctrl-Z
  suspends as well as closing them.
- In the list of bells, a house's letter in either case orders a ring, whatever the clerk said. Any
  other key just closes the list, except that `q` and Ctrl-C work as usual. The map shows the patch
  beside the list, and a survey that was open comes back afterward.
- A ring is an errand that needs no water and no glass. Rings on the errand list count toward the
  day's two, and one that's still there at night counts toward the next day. Unused rings are lost.
  A third ring, a repeated house and an unbuilt one are refused.
- A giant who hears a bell stops stumbling. At his usual pace he steps to the touching cell that's
  nearest the house, with ties settled by chance, until he's beside it, which includes its corners.
  He dances for 12 more steps beside it, and then goes on to wherever he was heading. A later bell
  that he hears replaces the earlier one, and he forgets it overnight.
- A bell sounds for 8 seconds, or until evening, and its house is marked on the map. A tremor that
  reaches that house's glass meanwhile is timed to ±210 ms, or ±420 ms if the glass is low.
- That mark takes the place of the glass's level or ripple, on the survey's map too, and keeps its
  color. The panel still shows the level.
- On the evening's trail, a flattened stack that still lies there shows as `__`, whichever day it
  fell and even under a cart or the player. Footprints cover all else, including a new stack. `Zz`
  marks where he sleeps, whatever lies there.
- Whether he heard a bell is told only in the evening.
- The goal is 340 loads on every seed. The other verdicts change at 260 and 380.
- Nothing is saved. After Sunday, `n` starts the week with the next seed.

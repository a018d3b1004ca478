# Notes

## Open questions
- Should the clerk combine several footsteps? The spec speaks of the times of each footstep, so the
  patch comes from the latest footstep alone. The clerk doesn't narrow it by earlier patches, by
  flattened hay or by where the houses stand.
- Should carts work when the clerk knows nothing? With fewer than two tremors every cell fits, so
  the patch is the whole valley and every cart stops.
- Should the count of false alarms wait for the evening? It's worked out from the giant's true cell,
  so a player who watches it learns a little more than the clerk knows. It's shown all day, since it
  tells the player at once that the glasses are badly placed. For about two footsteps in three it
  rules out some of the patch, and for about one in a hundred it leaves only his cell.
- Should the clerk wait a fixed time after the first tremor? The patch comes from the times alone,
  but he's told when the shaking has passed the last wet glass, and so hears of a footstep even with
  no glasses. A fixed wait needs no such help, but would delay each patch by up to 1.2 seconds.
- Should the goal depend on the seed? It's always 320. A player who spreads the glasses out and
  keeps them half full reaches it on 95 of the seeds 0 to 99, and one who stays in the village on
  none. No winning play is known for seeds 12 and 67.

## Rules that must always hold
1. The patch is exactly the cells where one footstep could have made the recorded times, each
   within its stated error.
2. The clerk goes by the recorded times alone, and never sees where the giant is.
3. The footstep that was timed is always inside the patch, however badly the glasses are placed.
4. A cart never drives into the patch or its margin, and a cart outside them is never surprised.
5. No hay appears or vanishes: each stack is standing, on a cart, in the barn, flattened or spilled.
6. No glass is lost or doubled by moving it, and a dry glass tells the clerk nothing.

## Other rules
- Shaking goes in a straight line at 40 ms a cell, rounded down to a whole millisecond, whatever is
  in the way. It reaches the whole valley.
- A glass is timed to ±70 ms, or ±140 ms in its last third. A recorded time is off by a random
  amount within that error. A glass misses a footstep if it's set down after the shaking has passed
  or the clerk has reported, or if it's fetched or dries up before the shaking gets there.
- The clerk redraws the patch when the shaking has reached the last wet glass. Until then, the
  previous patch stands.
- The giant steps to a touching cell every 1.4 to 2 seconds, and often heads for hay. He flattens a
  stack that he steps on, which shows at once. He never steps on a building.
- A footstep on or beside a cart surprises it. The cart spills its load, and stops for 2.5 seconds.
  It isn't surprised again in that time.
- The margin is two cells deep: one for the next step, and one for the surprise.
- A cart in the patch or the margin makes for the nearest clear cell that it can reach without going
  from the margin into the patch, and stays put if there's none. Any other cart goes around them, or
  waits where it is if there's no way to its goal.
- A false alarm is counted for each cart, at each footstep, that the clerk stops and that a patch of
  just the true cell wouldn't have stopped.
- A field has room for six stacks, starts with three, and gains one every 4 seconds. Each cart hauls
  only its own farm's hay.
- A glass lasts 60 seconds, or 30 in the sun. A third of the sills are sunny, chosen each morning.
- There are three glasses on Monday, a fourth on Wednesday and a fifth on Saturday.
- The jug fills three glasses. The player goes to the well unasked when it's empty, or when there
  are no errands. A fetched glass is emptied.
- The player takes a step every 150 ms, and a cart every 250 ms.
- Nothing moves or dries overnight, during a pause, or while the window is too small. A glass that
  was rippling is drawn so until the clock starts again. Keys still work in a small window.
- The survey supposes that each glass is timed perfectly, so a real patch may be larger or smaller.
- Without colors, a building, a field, a cart or the player is in reverse video while it's in the
  patch. Its cell doesn't show the margin, or the survey's grade.
- Nothing is saved. After Sunday, `n` starts the week with the next seed.

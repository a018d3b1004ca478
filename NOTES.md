# Notes

## Open questions
- Should the clerk combine several footsteps? The spec speaks of the times of each footstep, so the
  patch comes from the latest footstep alone. The clerk doesn't narrow it by earlier patches, by
  flattened hay or by where the houses stand.
- Should carts work when the clerk knows nothing? With fewer than two tremors every cell fits, so
  the patch is the whole valley and every cart stops.

## Rules that must always hold
1. The patch is exactly the cells where one footstep could have made the recorded times, each
   within its stated error.
2. The clerk goes by the recorded times alone, and never sees where the giant is.
3. The footstep that was timed is always inside the patch, however badly the glasses are placed.
4. A cart never drives into the patch or its margin, and a cart outside them is never surprised.
5. No hay appears or vanishes: each stack is standing, on a cart, in the barn, flattened or spilled.
6. No glass is lost or doubled by moving it, and a dry glass tells the clerk nothing.

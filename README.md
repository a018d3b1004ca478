# Footsteps in the Water Glass

A terminal game. A harmless, clumsy giant wanders a foggy valley, and each footstep shakes the
glasses of water that you've set on windowsills. From the times of those tremors alone, the village
clerk marks every cell where the foot could have landed, and calls the carts away. Glasses that
surround the giant make a small patch. Glasses in a huddle, or left to dry, make a large one that
stops carts for nothing.

A day lasts a minute, and a new farm is cleared each morning. Bring in 320 loads of hay by Sunday.

## Playing

    stet build
    tmp/main             # a new week
    tmp/main --seed 5    # the same farms and starting place each time

It needs a UTF-8 terminal of at least 80 by 24, and is best with 256 colors.

| Key | What it does |
|-|-|
| `a` to `l` | Walk to that house, and set a glass there or refill it |
| `A` to `L` | Fetch that house's glass, to use it somewhere else |
| Backspace | Drop the last errand on your list |
| Tab | Survey where the glasses you've planned would be sharp, and where vague |
| Space | Start or pause the day. You can plan errands while it's paused |
| Enter | Go on from the evening, when the fog lifts and shows the footprints |
| `?` | Help |
| `q` | Quit. During a week, press it twice |

A cart is `o=` when empty, `o▲` when loaded, `o?` when it's waiting for a clear road, `o!` when it's
called away and `*!` when the giant has surprised it.

## What's proved

- The patch is exactly the cells where a footstep, at some moment, would have made all the recorded
  times within their errors. So it depends on those records and nothing else.
- Once a footstep has been timed, the giant is in the patch, wherever the glasses stand.
- Every cell where the next footstep could surprise a cart is already in the patch or its margin,
  and a footstep leaves every cart outside them as it was.
- A cart never drives into the patch or the margin that it's warned of, or from the margin into the
  patch. That it's given the clerk's latest warning is only tested.
- The stacks that were raised equal those standing, loaded, in the barn, flattened and spilled.
- Setting, fetching and refilling never lose or double a glass.

## What's only tested

- Each wet glass trembles once for a footstep, a dry one never does, and the clerk then reports.
- The screen highlights the clerk's patch, and doesn't give the giant away. The patch is also
  compared with a slow search.
- Carts find their way, flee and deliver, and errands end up as they were planned.
- The counts of false alarms and surprises, the survey, the days and the keys.
- On one seed, spreading the glasses out reaches the goal, and keeping them in the village doesn't.

Arithmetic and indexes that the compiler can't prove safe are checked as the game runs.

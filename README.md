# Footsteps in the Water Glass

A terminal game. A harmless, clumsy giant wanders a foggy valley, and each footstep shakes the
glasses of water that you've set on windowsills. From the times of those tremors alone, the village
clerk marks every cell where the foot could have landed, and calls the carts away. Glasses that
surround the giant make a small patch. Glasses in a huddle, or left to dry, make a large one that
stops carts for nothing.

Twice a day you can ring a house's dinner bell. If the giant is within 10 cells he comes and dances
there, and the clerk tells you from his patch which bells are near enough. While a bell sounds its
house shows `♪`, and the glass there has three times its usual error.

A day lasts a minute, and a new farm is cleared each morning. Bring in 340 loads of hay by Sunday.

## Playing

    stet build
    tmp/main             # a new week
    tmp/main --seed 5    # the same farms and starting place each time

It needs a UTF-8 terminal of at least 80 by 24, and is best with 256 colors.

| Key | What it does |
|-|-|
| `a` to `l` | Walk to that house, and set a glass there or refill it |
| `A` to `L` | Fetch that house's glass, to use it somewhere else |
| `r` | List the dinner bells. A house's letter then sends you to ring there, and any other key goes back |
| `!` | Move the last errand on your list to the front, so `rj!` rings Juniper's bell now. After a refused order, see below |
| Backspace | Drop the last errand on your list |
| Tab | Survey where the glasses you've planned would be sharp, and where vague |
| Space | Start or pause the day. You can plan errands while it's paused |
| Enter | Go on from the evening, when the fog lifts and shows the footprints |
| `?` | Help |
| `q` | Quit. During a week, press it twice |

When `!` is the very next key after a refused order, and the refusal still shows, it concerns that
order alone:

- If the order was refused as already listed, or is a ring that's listed, that errand moves to the
  front. So `ajkj!` fills j first. Of several copies, the last moves. If it's already first, or has
  been done meanwhile, nothing moves, and the game says why.
- After any other refusal, nothing moves, and the refusal stays.

Any other `!` acts on the last errand. Either way, if some errand would then have no glass to set or
fetch, `!` changes nothing and says why.

A cart is `o=` when empty, `o▲` when loaded, `o?` when it's waiting for a clear road, `o!` when it's
called away and `*!` when the giant has surprised it.

## Known limits

- Without colors, a sunny sill shows only once a glass stands there.
- The day runs on while the terminal takes no output, as on a stalled connection.
- The giant's first step may surprise a cart before any play can prevent it.
- A paste, or a key code that isn't recognized, doesn't count as "any key".

## What the screen gives away

By day the giant isn't drawn, and the patch comes from the recorded times alone. But the screen does
depend on where he is, in four other ways:

- A stack that he steps on is shown flattened at once.
- The running count of false alarms compares the clerk's patch with the cell where he really
  stepped.
- A cart that he surprises shows it.
- A glass starts to ripple, and the clerk reports, on the tick when the shaking really arrives. That
  can be more exact than the recorded time.

None of these decides which cells are in the patch. The hay that he flattens also changes later
random choices, such as the sunny sills. In the evening his footprints, and which bells he heard,
are shown on purpose.

## What's proved

Each point says where its proof stops. The proofs cover the game behind the screen. That each key
does its job, and that the screen shows the right patch, notes, advice and score, are only tested.

- **The patch** is exactly the cells where a footstep, at some moment, would have made all the
  recorded times within their errors, with shaking that covers a cell in 40 ms. So it depends on
  those records and nothing else. The margin is exactly the other cells within two steps of it.
- **The tremors.** From a footstep until the clerk reports, each wet glass that the shaking reaches
  records one time, which is right to within that glass's error. The error is ±70 ms, or ±140 ms in
  the last third of the water. It's tripled for 8 seconds after that house's bell is rung, or until
  the day ends. Nothing else is recorded, so a dry glass says nothing. The clerk is handed just
  those tremors, as soon as there's no wet glass left to reach. That the times are spread over the
  whole error is only tested.
- **The giant** is in the patch once his footstep has been timed, wherever the glasses stand, bell
  or no bell. Until then he's in the previous patch or its margin. That he keeps walking is only
  tested.
- **A bell draws him** exactly when he's within 10 cells of it as it's rung. A bell that he hears
  replaces any earlier one, and one that he doesn't hear changes nothing for him. He steps to the
  touching cell that's nearest the house, never onto a building, until he's beside the house. Then
  he dances beside it for 12 steps. The end of that dance, or a night, sets him wandering again.
  That he gets there, at his usual pace, and how he wanders afterward, are only tested.
- **The day's rings,** counting those on the errand list, are at most two, at different houses. A
  ring is refused only for that, or for an unbuilt house. A bell is rung only as the first errand,
  within a step of its house. That an ordered ring gets rung is only tested.
- **Putting an errand first** moves the last errand to the front, adds and drops none, keeps the
  others in order, and changes nothing else in the valley. It's refused, and changes nothing at all,
  exactly when there are fewer than two errands or some errand would then have no glass to set or
  fetch. The same goes for the last copy of a chosen errand, except that it's refused when that
  copy is first or there's none, and not for the length of the list. That the player turns at the
  next step is only tested.
- **`!` straight after an order,** accepted or refused, puts that very errand first or moves
  nothing. That's proved of the two keys with no tick of the clock between them. That it holds for
  as long as a refusal shows, and which of the two happens, are only tested.
- **The clerk's advice** depends on the patch and the house alone: "sure" if all of the patch is in
  earshot, "too far" if none is, and otherwise "maybe". So from a report until the next footstep,
  neither "sure" nor "too far" can be wrong. He may walk on before you reach the bell.
- **The clerk's notes** are in order of time, and allow exactly the same footsteps as the records.
- **The carts.** No cart drives from a clear cell into the latest patch or its margin, or from the
  margin into the patch. A cart that's on a clear cell when a foot lands isn't surprised. One that's
  caught in the patch or the margin is called away at its next move, unless it's still stopped by a
  surprise, and he may surprise it before it gets out. Carts that never moved would keep these rules
  too: that they get clear, and bring in hay, is only tested.
- **The hay.** The stacks that were raised equal those standing, loaded, in the barn, flattened and
  spilled. The week's counts of those raised, delivered, flattened and spilled never go down. A cart
  delivers only beside the barn. That the score is just what the carts delivered, which stack is
  loaded or flattened, and that each load is on a cart on the map, are only tested.
- **The glasses.** Each is in hand or on one sill, and only a morning's gift changes their number.
  Filling, fetching or drying one changes no other sill, and a night changes no sill. How fast they
  dry, that the player has to walk to them, and that errands end up as planned, are only tested.
- **The footprints,** and which bells he heard, are kept from the screen until evening. That they're
  where he really stepped is only tested. So is that the screen never looks ahead in the game, and
  gives him away only in the four ways above.

The proofs don't rule out that the game hangs, or stops with an error. They also rely on a few lines
that are only tested: how far apart two cells are, whether a cell is in an area, which cells are
buildings, whether a house is built, which house a letter stands for and how much water is on a
sill.

## What's only tested

- Every three seconds through a week of play, the map's marks and colors are read back cell by cell,
  and so are the header and the panel. A player who works from the printed notes gets just the
  highlighted cells, with bells or without.
- Two games with the giant in different places look the same on every daytime screen, so long as the
  tremors, the hay, the carts and the false alarms are the same. That's tried on three pairs of
  games, in one of which only one giant hears a bell.
- The patch is read back from what's sent to a terminal with 256 colors, 16 or none. With 256 or 16,
  no mark has the color of its background. Each cell of the survey is read back in the same way, and
  compared with the panel's key to the grades.
- Every kind of key, with every modifier, closes the help, the question before quitting and the list
  of bells.
- Each evening's map is read back through three weeks, with its footprints and flattened hay.
- The panel shows the first errand and the last, on lists of up to 14 with rings in every place.
- The patch, and each cart's way out of it, are also compared with slow searches.
- The counts of false alarms and surprises, the survey, the jug, the days, the news and the keys.
- On one seed, spreading the glasses out reaches the goal, and keeping them in the village doesn't.
- On two seeds, a week with no ring ends with the same counts as before the game had bells. On
  one, a week of fills, fetches and rings has the same counts as before the game had `!`.

## What's checked as the game runs

The game stops with an error if one of these fails.

- An errand can still be done when the player gets there, and there's a way to walk there.
- The clock never ticks in the evening, and the village goes to bed only then.
- Each morning has a farm left to clear, and the giant has a cell to step or dance to.
- Arithmetic and indexes that the compiler can't prove safe.

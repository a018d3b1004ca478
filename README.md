# Footsteps in the Water Glass

This is a game for the terminal, in which you track a giant whom you can't see, so that a village
can bring in its hay. A day lasts a minute, and a new farm is cleared each morning. Your goal is to
have 340 loads in the barn by Sunday evening.

The giant is harmless but clumsy. He wanders the foggy valley, flattening haystacks and surprising
the carts. Each of his footsteps shakes the glasses of water that you've set on windowsills, the
nearest first. From the times of those tremors alone, the village clerk marks every cell where the
foot could have landed. Those cells are the **patch**.

The cells within two steps of the patch are its **margin**. One step allows for the giant's next
footstep, and the other for a cart that would be surprised beside it. The clerk calls the carts away
from both the patch and the margin.

Glasses that surround the giant make a small patch. Glasses in a huddle, or left to dry, make a
large one. When that stops a cart for nothing, it's a **false alarm**.

## Your first day

You need a UTF-8 terminal of at least 80 by 24, and the game looks best with 256 colors. Build it,
and start it on seed 5:

    stet build
    tmp/main --seed 5

A seed gives the same farms, and the same starting place for the giant, each time. Leave out
`--seed 5` to get a new week.

1. The game opens on its help. Press Enter to go to the valley. You are the `@` by the well, and
   each house is a `⌂` with a letter. The patch, `▒▒`, covers everything, since the clerk has no
   tremors to go by yet.
2. You have three glasses. Press `a`, `j` and `k` to plan one each for the Bakery, Juniper Farm and
   Kestrel Farm. The panel on the right lists these errands. Nothing moves until you start the day.
3. Press Tab to survey that plan. Between the three houses the map shows `++`, which means that a
   footstep there would make a small patch.
4. Press Space to start the day. You walk from house to house, and once the glasses are set, the
   patch shrinks to a small area by the two farms. Its margin shows as `░░`. Space also pauses the
   day, whenever you want to think.
5. The giant is among your haystacks. About ten seconds into the day, press `r` to list the dinner
   bells. The clerk says "sure" of the Smithy's, so press `d` to go and ring it. The house shows
   `♪d`, and the giant leaves the hay to dance there.
6. Juniper and Kestrel are in the sun today, so their glasses dry quickly. When the game says that
   the glass at `j` is low, press `a`, `k` and `j` to refill all three. Then press `!`, which moves
   that last errand to the front of your list.
7. When the minute is up, the fog lifts. The map shows the giant's footprints, and the panel counts
   the day's hay and says that he heard the Smithy's bell.
8. Press Enter to go on to Tuesday. Elm Farm has been cleared at `e`, far from your glasses. To move
   one there, press `A` to fetch the Bakery's glass, and then `e`. To stop playing, press `q` twice.

## How to play

| Key | What it does |
|-|-|
| `a` to `l` | Walk to that house, and set a glass there or refill it |
| `A` to `L` | Fetch that house's glass, to use it somewhere else |
| `r` | List the dinner bells. A house's letter then sends you to ring there, and any other key goes back |
| `!` | Move the last errand on your list to the front |
| Backspace | Drop the last errand on your list |
| Tab | Survey where the glasses you've planned would be sharp, and where vague |
| Space | Start or pause the day. You can plan errands while it's paused |
| Enter | Go on from the evening, when the fog lifts and shows the footprints |
| `n` | Start a new week, once Sunday is over |
| `?` | Show the help |
| `q` | Quit. During a week, press it twice |

A cart is `o=` when empty, `o▲` when loaded, `o?` when it's waiting for a clear road, `o!` when it's
called away and `*!` when the giant has surprised it.

### Glasses and their errors

Shaking covers a cell in 40 ms. The time of each tremor is recorded with an error of up to ±70 ms,
or ±140 ms once the glass is down to the last third of its water. A dry glass records nothing. The
clerk's notes in the panel give each time and its error, so you can check the patch yourself.

### Bells

You can ring two dinner bells a day, at different houses. The giant hears a bell if he's in earshot
as it's rung, which means up to and including 10 cells from the house, in a straight line. He then
walks there at his usual pace, and dances beside the house for 12 steps.

The list of bells has the clerk's advice on each. He says "sure" if all of the patch is in earshot,
"too far" if none of it is, and otherwise "maybe". The giant may walk on before you reach the bell,
and you learn only in the evening whether he heard.

A bell sounds for 8 seconds, or until the day ends, and its house shows `♪`. A tremor that reaches
the glass there meanwhile has three times its usual error.

### Hurrying an errand

You do your errands in the order that you gave them, and `!` moves the last one to the front. So
`rj!` sends you to ring Juniper's bell now.

The game refuses an order that can't be done or is already on your list, and says why. If `!` is the
very next key, and the refusal still shows, it concerns that order alone:

- If the order was refused as already listed, or is a ring that's listed, that errand moves to the
  front. So `ajkj!` fills j first. Of several copies, the last moves. If it's already first, or has
  been done meanwhile, nothing moves, and the game says why.
- After any other refusal, nothing moves, and the refusal stays.

Whichever errand `!` concerns, it changes nothing and says why if some errand would then have no
glass to set or fetch.

## Known limits

- Without colors, a sunny sill shows only once a glass stands there.
- The day runs on while the terminal takes no output, as on a stalled connection.
- The giant's first step may surprise a cart before any play can prevent it.
- A paste, or a key code that isn't recognized, doesn't count as "any key".

## What the screen gives away

By day the giant isn't drawn, and the patch comes from the recorded times alone. But the screen does
depend on where he is, in four other ways:

- A stack that he steps on is shown flattened at once.
- The running count of false alarms compares the clerk's patch with the cell where he really
  stepped.
- A cart that he surprises shows it.
- A glass starts to ripple, and the clerk reports, on the tick when the shaking really arrives. That
  can be more exact than the recorded time.

None of these decides which cells are in the patch. The hay that he flattens also changes later
random choices, such as the sunny sills. In the evening his footprints, and which bells he heard,
are shown on purpose.

## What's proved

A proof covers every game that could be played, and a test covers only those that it tries.
`stet prove` checks the proofs, and `stet test --scripts` runs the tests.

The proofs cover the game behind the screen. That each key does its job, and that the screen shows
the right patch, notes, advice and score, are only tested. Each list below is proved, and any
sentence after it says where the proof stops.

### The patch and the clerk

- The patch is exactly the cells where a footstep, at some moment, would have made all the recorded
  times within their errors, with shaking at the speed given above. So it depends on those records
  and nothing else.
- The margin is exactly the other cells within two steps of the patch.
- The clerk's notes are in order of time, and allow exactly the same footsteps as the records.
- His advice on a bell follows the rule above, and depends on the patch and the house alone. So from
  a report until the next footstep, neither "sure" nor "too far" can be wrong.

### The tremors

- From a footstep until the clerk reports, each wet glass that the shaking reaches records one time.
  Nothing else is recorded, so a dry glass says nothing.
- Each time is right to within its error, and that error is the one given above, bell or no bell.
- The clerk is handed just those tremors, as soon as there's no wet glass left to reach.

That the times are spread over the whole error is only tested.

### The giant

- He's in the patch once his footstep has been timed, wherever the glasses stand, bell or no bell.
  Until then he's in the previous patch or its margin.
- A bell draws him exactly when he's in earshot as it's rung. A bell that he hears replaces any
  earlier one, and one that he doesn't hear changes nothing for him.
- While a bell draws him, he steps to the touching cell that's nearest the house, never onto a
  building, until he's beside the house. Then he does his whole dance beside it. The end of that
  dance, or a night, sets him wandering again.

That he keeps walking, that he gets to the bell at his usual pace, and how he wanders afterward, are
only tested.

### The day's rings

- A day has at most two rings, at different houses, counting those on the errand list.
- A ring is refused only for that, or for an unbuilt house.
- A bell is rung only as the first errand, within a step of its house.

That an ordered ring gets rung is only tested.

### Putting an errand first

- The last errand, or the last copy of a chosen one, moves to the front. No errand is added or
  dropped, the others keep their order, and nothing else in the valley changes.
- The move is refused exactly when there's no such errand, it's already first, or some errand would
  then have no glass to set or fetch. It then changes nothing at all.
- Straight after an order, accepted or refused, `!` puts that very errand first or moves nothing.

That last point is proved of the two keys with no tick of the clock between them. That it holds for
as long as a refusal shows, and which of the two happens, are only tested. So is that the player
turns toward the new first errand at the next step.

### The carts

- No cart drives from a clear cell into the latest patch or its margin, or from the margin into the
  patch.
- A cart that's on a clear cell when a foot lands isn't surprised.
- One that's caught in the patch or the margin is called away at its next move, unless it's still
  stopped by a surprise.

The giant may surprise such a cart before it gets out. Carts that never moved would keep these rules
too: that they get clear, and bring in hay, is only tested.

### The hay

- The stacks that were raised equal those standing, loaded, in the barn, flattened and spilled.
- The week's counts of those raised, delivered, flattened and spilled never go down.
- A cart delivers only beside the barn.

That the score is just what the carts delivered, which stack is loaded or flattened, and that each
load is on a cart on the map, are only tested.

### The glasses

- Each glass is in hand or on one sill, and only a morning's gift changes their number.
- Filling, fetching or drying one changes no other sill, and a night changes no sill.

How fast they dry, that the player has to walk to them, and that errands end up as planned, are only
tested.

### The footprints

- The giant's footprints, and which bells he heard, are kept from the screen until evening.

That they're where he really stepped is only tested. So is that the screen never looks ahead in the
game, and gives him away only in the four ways above.

### Where all the proofs stop

The proofs don't rule out that the game hangs, or stops with an error. They also rely on a few lines
that are only tested: how far apart two cells are, whether a cell is in an area, which cells are
buildings, whether a house is built, which house a letter stands for and how much water is on a
sill.

## What's only tested

- Every three seconds through a week of play, the map's marks and colors are read back cell by cell,
  and so are the header and the panel. A player who works from the printed notes gets just the
  highlighted cells, with bells or without.
- Two games with the giant in different places look the same on every daytime screen, so long as the
  tremors, the hay, the carts and the false alarms are the same. That's tried on three pairs of
  games, in one of which only one giant hears a bell.
- The patch is read back from what's sent to a terminal with 256 colors, 16 or none. With 256 or 16,
  no mark has the color of its background. Each cell of the survey is read back in the same way, and
  compared with the panel's key to the grades.
- Every kind of key, with every modifier, closes the help, the question before quitting and the list
  of bells.
- Each evening's map is read back through three weeks, with its footprints and flattened hay.
- The panel shows the first errand and the last, on lists of up to 14 with rings in every place.
- The patch, and each cart's way out of it, are also compared with slow searches.
- Examples check the counts of false alarms and surprises, the survey, the jug, the days, the news
  and the keys. One of them plays the first day above.
- On one seed, spreading the glasses out reaches the goal, and keeping them in the village doesn't.
- Three whole weeks have to end with the counts that were recorded for them, so that a seed and its
  keys keep giving the same game. Two have no ring, and one has fills, fetches and rings. Only the
  final counts are compared, and none of the three uses `!`.

## What's checked as the game runs

The game stops with an error if one of these fails.

- An errand can still be done when the player gets there, and there's a way to walk there.
- The clock never ticks in the evening, and the village goes to bed only then.
- Each morning has a farm left to clear, and the giant has a cell to step or dance to.
- Any arithmetic or index that the compiler can't prove safe stays in range.

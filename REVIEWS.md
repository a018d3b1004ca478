# Reviews

## 2027-01-08, at 0dc42fa

No bug found.

### What was tried

- Two whole weeks of random errands in the built program, with 256 colors and with none, on seeds
  9223372036854775807 and -3, and then `n`. On all 2,641 screens that were read back, a separate
  solver got just the highlighted cells from the printed notes. All four timing errors came up.
- Sixty weeks of random fills, fetches, rings, `!` and Backspace, about 89,000 keys, in a throwaway
  test. Nothing panicked, no cart left the meadow, and the glasses always followed the plan.
- Ctrl-Z and `fg`, SIGSTOP, SIGTERM, a hangup, windows of 79 by 24 and 400 by 120, 16 colors, bad
  seeds, no terminal, a paste, and keys that the game doesn't use.
- 5,000 errands with `!` held down: the day still took 60 seconds. A key in the survey takes 7 ms.

### For the owner to decide

Each of these follows the written rules or looks deliberate, but could trip a player. The keys are
for seed 5.

1. **`!` after a refused order hurries a different errand, and wipes the refusal.** After `rjab`,
   `rj!` makes the list b, rj, a. So the keys for "ring Juniper's bell now" put that ring later.
   Likewise, with j dry and refills of a, j and k listed, `j!` makes the list k, a, j. Should `!`
   then move the errand that was just asked for, or do nothing?
2. **`!` can take away a glass that the player meant to keep.** With a glass on a, `Aa!` fills it
   and then fetches it, so the sill ends up bare, with no warning. NOTES.md allows this.
3. **Moving a glass can't be hurried.** With none in hand, `Ad!` is refused, since the fill would
   pass its fetch. This is the open question in NOTES.md.
4. **Without colors, nothing shows which bare sills are sunny.** The help says to look for yellow.
   On Monday j and k look like the rest, until a glass stands there and the panel shows `☼`.
5. **Keys work unseen in a window that's too small.** At 70 columns, two Backspaces dropped two
   errands. NOTES.md allows this.
6. **"Any key" leaves out Ctrl and Alt keys, and Shift with Tab or an arrow.** Ctrl-A doesn't close
   the help or the question before quitting, though such keys close the list of bells. So `q`,
   Ctrl-A, `q` gives up the week. The question does stay on the screen meanwhile.
7. **The evening's legend lists flattened hay, but the footprints cover it.** They covered all 60
   flattened stacks that lay on the map in 420 evenings.

## 2027-01-08, at 1078f0b

No bug found. This review looked where the one above didn't: at the rules that are only tested, at
the goal on many seeds, and at odd or slow terminals.

### What was tried

- A hundred weeks with moved glasses and rings hurried by `!`, checked tick by tick in a throwaway
  test. A separate search agreed on 761,770 turns of carts that were working or waiting, and on the
  false alarms of 19,298 footsteps. Deliveries matched the score, and surprises the footsteps. The
  giant kept his pace, and each step toward a bell took him nearer. Of 1,131 rings ordered on
  "sure", 11 went unheard, and the clerk no longer said "sure" when any of those was rung.
- The goal, on 200 seeds with no rings. Spreading the glasses out brought in 282 to 398 loads, and
  reached 340 on 125 seeds. Keeping them in the village brought in 197 to 316. With no giant, the
  carts hauled at least 420 on each of 300 seeds, so the order of the farms never ruled the goal out.
- The built program under 15 settings of TERM, NO_COLOR and the like, in windows from 0 by 0 to 1,000
  by 1,000, with its input or output redirected, piped into itself, and with the lowest seed.
- A whole week in real time. Each day took 60 seconds, memory stayed under 4 MB, and it used 3% of a
  core. At 9,600 baud a day took 78 seconds.

### For the owner to decide

No written rule forbids these. The numbers go on from the list above.

8. **Without colors, the survey misleads on woods and ponds.** With `NO_COLOR=1` on seed 5, press
   `ajk` and Tab. Woods that are graded up to 40 cells, up to 100 and more than that all show `♣`
   and a blank, which is the panel's mark for the worst grade. A pond of the best grade shows `~+`,
   and one `+` is the mark for the second best. With 16 colors the two worst grades look alike there.
   The giant walks on these cells, and NOTES.md doesn't list them among those that hide the grade.
9. **The day runs on while the terminal is stuck.** On seed 5, after `ajk` and Space, the terminal
   took no output for 70 seconds, as on a stalled connection. It came back to Monday evening, with 4
   loads and two dry glasses. The clock does wait for a window that's too small.
10. **A long list hides the errand that `!` and Backspace act on.** On seed 5, after `ajkAJKbcdrjrk`,
    the panel says `then j k A J K b c d r…`. Moving five glasses and ordering a ring is enough.
11. **Some weeks open with a surprise that no play can prevent.** No cart moves until a footstep has
    been timed, and the giant may start beside one. On seed 70 his first step surprises Juniper's
    cart. That happened on 59 of 1,000 seeds. The cart is empty, so nothing is spilled.
12. **The morning's patch may leave out the cell where the evening showed him asleep.** That happened
    on 54 of 600 mornings, when night fell before his last step was timed. He's in the margin then,
    as README.md allows, but the player has just seen where he is, and may think the clerk wrong.
13. **A real patch can be larger than the survey's "up to".** With every glass fresh and no bell's
    error, 922 of 20,241 patches were over their grade's limit, and 22 were over twice that.
    NOTES.md allows this, but the panel and the help don't mention it.

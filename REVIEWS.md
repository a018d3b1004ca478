# Reviews

## 2027-01-08, at 0dc42fa

No bug found.

### What was tried

- Two whole weeks of random errands in the built program, with 256 colors and with none, on seeds
  9223372036854775807 and -3, and then `n`. On all 2,641 screens that were read back, a separate
  solver got just the highlighted cells from the printed notes. All four timing errors came up.
- Sixty weeks of random fills, fetches, rings, `!` and Backspace, about 89,000 keys, in a throwaway
  test. Nothing panicked, no cart left the meadow, and the glasses always followed the plan.
- Ctrl-Z and `fg`, SIGSTOP, SIGTERM, a hangup, windows of 79 by 24 and 400 by 120, 16 colors, bad
  seeds, no terminal, a paste, and keys that the game doesn't use.
- 5,000 errands with `!` held down: the day still took 60 seconds. A key in the survey takes 7 ms.

### For the owner to decide

Each of these follows the written rules or looks deliberate, but could trip a player. The keys are
for seed 5.

1. **`!` after a refused order hurries a different errand, and wipes the refusal.** After `rjab`,
   `rj!` makes the list b, rj, a. So the keys for "ring Juniper's bell now" put that ring later.
   Likewise, with j dry and refills of a, j and k listed, `j!` makes the list k, a, j. Should `!`
   then move the errand that was just asked for, or do nothing?
2. **`!` can take away a glass that the player meant to keep.** With a glass on a, `Aa!` fills it
   and then fetches it, so the sill ends up bare, with no warning. NOTES.md allows this.
3. **Moving a glass can't be hurried.** With none in hand, `Ad!` is refused, since the fill would
   pass its fetch. This is the open question in NOTES.md.
4. **Without colors, nothing shows which bare sills are sunny.** The help says to look for yellow.
   On Monday j and k look like the rest, until a glass stands there and the panel shows `☼`.
5. **Keys work unseen in a window that's too small.** At 70 columns, two Backspaces dropped two
   errands. NOTES.md allows this.
6. **"Any key" leaves out Ctrl and Alt keys, and Shift with Tab or an arrow.** Ctrl-A doesn't close
   the help or the question before quitting, though such keys close the list of bells. So `q`,
   Ctrl-A, `q` gives up the week. The question does stay on the screen meanwhile.
7. **The evening's legend lists flattened hay, but the footprints cover it.** They covered all 60
   flattened stacks that lay on the map in 420 evenings.

// These tests run the real main on a fake terminal. Time is simulated, so waiting takes no time.
import sockets { FakeSignals }
import system { FakeEnv, FakeLog, FakeStdin, FakeStdout }
import unix { FakeTerminal }
import extra/tui
import ./fixtures { glasses_on }
import ./game { Game }
import ./screen { Screen }
import ./survey { Survey }
import ./valley { Cell, Sill }

with Env = FakeEnv.new(),
  Log = FakeLog.new(),
  Signals = FakeSignals.new(),
  Stdin = FakeStdin { input: [], stays_open: true },
  Stdout, Console = FakeStdout.new(),
  Terminal = FakeTerminal.new()

// Presses these keys on Monday morning, and returns what the terminal shows after `wait`.
fn screen_after(seed: Int?, keys: Str, wait: Duration = 1s) -> Screen {
  if seed is some(number) { Env.arguments = ["--seed", "{number}"] }
  Stdin.after(1s, "\r" + keys)

  // Once Space has started the day, it takes a second q to quit.
  Stdin.after(1s + wait, if keys.contains(" ") { "qq" } else { "q" })
  expect main() == 0

  // Only what has changed is redrawn, so the output is replayed until the game leaves its screen.
  var pane = tui.Pane.new(80, 24, 0)
  end = Stdout.out.find_bytes("\x1b[?1049l") else panic("it stayed on its screen")
  _ = pane.push(Stdout.out[..end])
  Screen.of(pane.frame(0))
}

test "q quits, and the terminal is put back" {
  // If the q were lost, the program would rightly keep running.
  run_as_written()
  Stdin.after(2s, "q")
  expect main() == 0 and Terminal.mode is :normal
  expect Stdout.out.contains("Footsteps")
}

test "Ctrl-C isn't a success" {
  run_as_written()
  Stdin.after(1s, each("\x03", "\rr\x03"))
  expect main() == 130
}

// The help, the list of bells and the question before quitting.
const interrupting_keys = ["?", "r", "q"]

test "Ctrl-C quits, whatever is waiting for the next key" {
  run_as_written()
  Stdin.after(1s, "\r ")
  Stdin.after(2s, each(interrupting_keys) + "\x03")
  expect main() == 130
}

test "Ctrl-Z suspends, whatever is waiting for the next key" {
  run_as_written()
  Stdin.after(1s, "\r ")
  Stdin.after(2s, each(interrupting_keys) + "\x1a")
  Stdin.after(3s, "qq")
  expect main() == 0

  // It left its screen once to suspend, and once to quit.
  expect Stdout.out.utf8_lossy().count("\x1b[?1049l") == 2
}

test "the terminal is put back after SIGTERM" {
  run_as_written()  // If the signal were lost, the program would rightly keep running.
  Signals.after(1s, :term)
  _ = main()
  expect Terminal.mode is :normal and Signals.exit_signal == :term
}

test "it says so if there's no terminal" {
  Terminal.attached = false
  expect main() == 1 and Log.lines.any(line => line.contains("can't use the terminal"))
}

test "a seed has to be a number" {
  Env.arguments = ["--seed", "giant"]
  expect main() == 2 and Terminal.mode is :normal
}

test "a seed chooses the farms" {
  run_as_written()
  seed = each(1, 5, 6)
  (screen, week) = (screen_after(seed, ""), Game.new(seed))
  for sill in Sill.all {
    expect (screen.mark(sill.cell) == "⌂{sill.key}") == week.is_built(sill)
  }
}

test "without colors, a barn that's in the patch doesn't look like one outside it" {
  run_as_written()
  Env.vars["TERM"] = "xterm-256color"
  Env.vars["NO_COLOR"] = "1"

  // The first patch is the whole valley, and the legend's barn is on clear ground.
  screen = screen_after(seed: none, keys: "")
  in_legend = screen.legend("barn")
  expect screen.mark(valley.barn) == "▟▙" and screen.paper(valley.barn) == :usual
  expect in_legend.mark == "▟▙" and in_legend.style != screen.style(valley.barn)
}

// Whether a cell has the pattern of the patch or its color, or is in reverse video.
fn is_highlighted(screen: Screen, cell: valley.Cell) -> Bool {
  patch_paper = screen.legend("patch").paper()
  screen.mark(cell).contains("▒")
    or (patch_paper != :usual and screen.paper(cell) == patch_paper)
    or screen.style(cell).reverse
}

test "the terminal highlights just the patch, whatever colors it has" {
  run_as_written()
  set_time_limit(120s)
  Env.vars["TERM"] = each("xterm-256color", "xterm")
  if each(false, true) { Env.vars["NO_COLOR"] = "1" }
  (seed, ticks) = each((1, 100), (2, 200), (5, 180), (6, 300))
  screen = screen_after(seed, "abc ", wait: 25ms + 50ms * ticks)

  var week = Game.new(seed)
  for sill in [Sill.bakery, :chapel, :inn] { week.order(:fill(sill)) }
  for _ in 0..ticks { week.tick() }
  for cell in valley.all_cells {
    expect is_highlighted(screen, cell) == week.tracker.report.warning.patch.has(cell)
  }
}

test "with 16 colors, a field can be seen through the patch" {
  run_as_written()
  Env.vars["TERM"] = "xterm"
  stubble = screen_after(5, "").map_glyphs().filter(glyph => glyph.char == ',')
  expect not stubble.is_empty()
    and stubble.all(glyph => glyph.style.color != glyph.style.background)
}

test "a sounding bell is marked without colors too" {
  run_as_written()
  Env.vars["NO_COLOR"] = "1"
  expect screen_after(5, "rd ", wait: 2s).mark(Sill.smithy.cell) == "♪d"
}

test "with 16 colors or none, woods and ponds show their whole grade, but only in the survey" {
  run_as_written()
  Env.vars["TERM"] = "xterm"
  if each(true, false) { Env.vars["NO_COLOR"] = "1" }
  (keys, marks) = each(("ajk\t", ["- ", "+ ", "  ", "++"]), ("ajk\t\t", ["♣▒", "♣▒", "♣▒", "~▒"]))

  screen = screen_after(5, keys)
  cells = [Cell { x: 0, y: 0 }, Cell { x: 0, y: 11 }, Cell { x: 27, y: 0 }, Cell { x: 8, y: 12 }]
  expect cells.map(cell => screen.mark(cell)) == marks.map(mark => "{mark}")
}

// Whether a building, a field, a cart or the player is on this cell.
fn is_covered(cell: Cell, week: Game) -> Bool {
  [valley.barn, valley.well, week.carrier.cell].has(cell)
    or Sill.all.any(sill => sill.cell == cell and week.is_built(sill))
    or week.carts.any(cart => cart.cell == cell or cart.farm.field().has(cell))
}

test "on any terminal, each cell of the survey looks like the panel's key to its grade" {
  run_as_written()
  set_time_limit(120s)
  Env.vars["TERM"] = each("xterm", "xterm-256color")
  if each(true, false) { Env.vars["NO_COLOR"] = "1" }
  (seed, keys) = each((5, "ajk"), (1, "abc"), (2, "bd"), (6, ""))
  screen = screen_after(seed, keys + "\t")

  week = Game.new(seed)
  survey = Survey.new(glasses_on(Sill.all.filter(sill => keys.contains("{sill.key}"))))

  key = screen.grade_key()
  marks = key.map(sample => sample.mark)
  expect Set.of(marks).size == 4
  for cell in valley.all_cells {
    grade = Int(survey.grade(cell))
    expect screen.paper(cell) == key[grade].paper()
    if is_covered(cell, week) {
      expect not marks.has(screen.mark(cell))
    } else {
      expect screen.mark(cell) == marks[grade]
    }
  }
}

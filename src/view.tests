import ./player { Player, watch_week }
import ./valley
import ./week

test "the map shows the barn, the well and the sills" {
  var player = Player.new()
  expect player.sees("▟▙") and player.sees("()") and player.sees("⌂a")
}

test "only the farms that have been cleared are on the map" {
  var player = Player.new()
  expect player.look().text().count("⌂") == 6 and player.look().text().count("o?") == 2
  hidden = player.state.game.carts.count(cart => player.state.game.hay.stacks.has(cart.cell))
  in_legend = 1
  expect player.look().text().count("▲ ") == 6 - hidden + in_legend
}

test "the header gives the day, the daylight that's left, the hay and the false alarms" {
  set_time_limit(120s)
  watch_week(4, (state, screen) => {
    (today, tally) = (state.game.today, state.game.tally())
    light = (1200 - today.ticks).ceil_div(75)
    expect screen.header().words().list().join(" ")
      == "{today.day.title} {"━".repeat(light)}{"┄".repeat(16 - light)} "
        + "Hay in the barn {tally.delivered}/340 False alarms {tally.false_alarms}"

    expect screen.key_line().starts_with("a-l fill")
  })
}

test "the highlighted cells are the clerk's patch" {
  var player = Player.new()
  expect player.sees("Could be anywhere!")
  player.press("abc ")
  player.wait(7s)
  patch = player.state.game.tracker.report.warning.patch
  expect player.sees("Patch of {patch.size()} cell") and player.sees("+0 ±70 ms")
  screen = player.screen()
  for cell in valley.all_cells {
    expect (screen.paper(cell) == :numbered(inks.Paper.patch.color)) == patch.has(cell)
  }
}

test "a small window is told what it needs, and the clock waits" {
  var player = Player.new(each((40, 24), (79, 24), (80, 23)))
  player.press(" ")
  player.wait(1s)
  expect player.sees("needs 80 by 24") and player.state.game.tracker.now == 0
}

test "a screen of any size can be drawn" (width: u8, height: u8) {
  _ = Player.new((Int(width), Int(height)))
}

test "the player is told of a low glass, and then a dry one" {
  var player = Player.new()
  sunny = player.state.game.today.sunny_sills[0]
  player.press("{sunny.key} ")
  player.skip_ticks(550)
  expect player.sees("The glass at {sunny.key} is low")
  player.skip_ticks(150)
  expect player.sees("The glass at {sunny.key} is dry")
}

test "help gives the timing errors and the goal" {
  var player = Player.new()
  player.press("?")
  expect player.sees("timed to ±70 ms, or ±140 ms once it's low") and player.sees("340 loads")
}

test "the help and the key line explain bells, and nothing is cut off" {
  var player = Player.new()
  player.press(each("", " "))
  keys = player.screen().key_line()
  expect keys.contains("r bell") and keys.trim_end().ends_with("q quit")
  player.press("?")
  for text in [
    "draws him to its house, if he's within 10 cells. You can ring",
    "List the bells. A house's letter sends you to ring there",
    "Start or pause the day",
    "Press any key",
  ] {
    expect player.sees(text)
  }
}

test "the help gives !, and still has room for the story, the goal and every other key" {
  var player = Player.new()
  player.press("?")
  screen = player.screen()
  lines = [13, 14, 16, 19, 22, 23].map(row => screen.line(row).words().list().join(" "))
  expect lines == [
    "three times its usual error. The evening tells you whether he heard.",
    "Farms spread every morning. Bring in 340 loads of hay by Sunday night.",
    "a to l Walk to that house, and set a glass there or refill it",
    "! Move the last errand on your list to the front, if it's urgent",
    "Space Start or pause the day",
    "Press any key to go to the valley.",
  ]
}

test "the day's screen gives ! while it has two errands to work on" {
  var player = Player.new()
  player.press("a" + each("", " ", "  ", "\t"))
  expect not player.sees("! urgent")
  player.press("b")
  expect player.screen().prompt().ends_with("  ! urgent")
  player.press("r")
  expect not player.sees("! urgent")
}

test "the mention of ! hides none of the longest news" {
  var player = Player.new()
  player.press("abcd")
  expect player.screen().prompt()
    == "No glass to spare. Fetch one first, with Shift and its sill's letter.   ! urgent"
}

type Move =
  | fill(valley.Sill)
  | fetch(valley.Sill)
  | ring(valley.Sill)
  | space
  | tab
  | undo
  | put_first
  | enter
  | help
  | wait(u8)

type Moves = List<Move> where it.size <= 25

fn Player.tick_and_check(edit self) {
  before = copy @state.game
  @state.tick()
  game = @state.game
  warning = game.tracker.report.warning
  for at, cart in game.carts {
    from = before.carts[at].cell
    expect warning.zone.has(from) or not warning.zone.has(cart.cell)
  }

  if game.tally().surprises > before.tally().surprises {
    expect before.carts.any(cart => before.tracker.report.warning.zone.has(cart.cell))
  }
}

test "whatever is played, carts keep out of the zone" (seed: Int, moves: Moves) {
  set_time_limit(120s)
  var player = Player.new(seed: seed)
  player.press("abc ")
  for move in moves {
    match move {
      :fill(sill) => player.press("{sill.key}")
      :fetch(sill) => player.press("{sill.key.upper_ascii()}")
      :ring(sill) => player.press("r{sill.key}")
      :space => player.press(" ")
      :tab => player.press("\t")
      :undo => player.press("\x7f")
      :put_first => player.press("!")
      :enter => player.press("\r")
      :help => player.press("?")
      :wait(ticks) => for _ in 0..4 * Int(ticks) { player.tick_and_check() }
    }
  }

  expect player.sees("Footsteps") or player.sees("Hay in the barn")
}

test "the survey ignores a bell that's sounding" {
  var player = Player.new(seed: 5)
  player.press("bkj\t")
  planned = player.screen().papers()
  player.press("rj ")
  player.finish_all_errands()
  player.press("\t")
  expect player.sees("♪j") and player.screen().papers() == planned
}

// These counts were taken before the game had `!`.
test "a week of fills, fetches, rings and Backspaces plays as it always has" {
  set_time_limit(120s)
  var player = Player.new(seed: 5)
  for _ in 0..7 {
    player.press(" ")
    for keys in ["ajk", "rjAbc\x7f", "jkrd\x7f", "Barkj", "kaj"] {
      player.press(keys)
      player.skip_ticks(week.ticks_per_day / 5)
    }

    player.press("\r")
  }

  expect player.state.game.is_over()
  expect player.state.game.tally()
    == week.Tally { delivered: 305, flattened: 48, spilled: 0, surprises: 0, false_alarms: 321 }
}

test "keys work in a window that's too small, and a large one has the page in its middle" {
  var player = Player.new(seed: 5), twin = Player.new(seed: 5)
  player.press("ajk")
  player.session.resize((70, 24))
  player.press("\x7f")
  player.session.resize((101, 31))
  twin.press("aj")

  (window, page) = (player.screen(), twin.screen())
  expect window.rows.map(row => row.size) == List.filled(31, 101)
  for y, row in window.rows {
    for x, glyph in row {
      if 3 <= y < 3 + 24 and 10 <= x < 10 + 80 {
        expect glyph == page.rows[y - 3][x - 10]
      } else {
        expect glyph.char == ' ' and glyph.style.background == :numbered(inks.Paper.page.color)
      }
    }
  }
}

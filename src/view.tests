import ./player { Player, watch_week }
import ./valley
import ./week

test "a small window is told what it needs, and the clock waits" {
  var player = Player.new(each((40, 24), (79, 24), (80, 23)))
  player.press(" ")
  player.wait(1s)
  expect player.sees("needs 80 by 24") and player.state.game.tracker.now == 0
}

test "a screen of any size can be drawn" (width: u8, height: u8) {
  _ = Player.new((Int(width), Int(height)))
}

type Move =
  | fill(valley.Sill)
  | fetch(valley.Sill)
  | ring(valley.Sill)
  | space
  | tab
  | undo
  | put_first
  | enter
  | help
  | wait(u8)

type Moves = List<Move> where it.size <= 25

fn Player.tick_and_check(edit self) {
  before = copy @state.game
  @state.tick()
  game = @state.game
  warning = game.tracker.report.warning
  for at, cart in game.carts {
    from = before.carts[at].cell
    expect warning.zone.has(from) or not warning.zone.has(cart.cell)
  }

  if game.tally().surprises > before.tally().surprises {
    expect before.carts.any(cart => before.tracker.report.warning.zone.has(cart.cell))
  }
}

test "whatever is played, carts keep out of the zone" (seed: Int, moves: Moves) {
  set_time_limit(120s)
  var player = Player.new(seed: seed)
  player.press("abc ")
  for move in moves {
    match move {
      :fill(sill) => player.press("{sill.key}")
      :fetch(sill) => player.press("{sill.key.upper_ascii()}")
      :ring(sill) => player.press("r{sill.key}")
      :space => player.press(" ")
      :tab => player.press("\t")
      :undo => player.press("\x7f")
      :put_first => player.press("!")
      :enter => player.press("\r")
      :help => player.press("?")
      :wait(ticks) => for _ in 0..4 * Int(ticks) { player.tick_and_check() }
    }
  }

  expect player.sees("Footsteps") or player.sees("Hay in the barn")
}

// These counts were taken before the game had `!`.
test "a week of fills, fetches, rings and Backspaces plays as it always has" {
  set_time_limit(120s)
  var player = Player.new(seed: 5)
  for _ in 0..7 {
    player.press(" ")
    for keys in ["ajk", "rjAbc\x7f", "jkrd\x7f", "Barkj", "kaj"] {
      player.press(keys)
      player.skip_ticks(week.ticks_per_day / 5)
    }

    player.press("\r")
  }

  expect player.state.game.is_over()
  expect player.state.game.tally()
    == week.Tally { delivered: 305, flattened: 48, spilled: 0, surprises: 0, false_alarms: 321 }
}

test "keys work in a window that's too small, and a large one has the page in its middle" {
  var player = Player.new(seed: 5), twin = Player.new(seed: 5)
  player.press("ajk")
  player.session.resize((70, 24))
  player.press("\x7f")
  player.session.resize((101, 31))
  twin.press("aj")

  (window, page) = (player.screen(), twin.screen())
  expect window.rows.map(row => row.size) == List.filled(31, 101)
  for y, row in window.rows {
    for x, glyph in row {
      if 3 <= y < 3 + 24 and 10 <= x < 10 + 80 {
        expect glyph == page.rows[y - 3][x - 10]
      } else {
        expect glyph.char == ' ' and glyph.style.background == :numbered(inks.Paper.page.color)
      }
    }
  }
}

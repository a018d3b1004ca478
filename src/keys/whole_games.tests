// Long runs of every kind of key.
import ../player { Player }
import ../valley
import ../week

type Move =
  | fill(valley.Sill)
  | fetch(valley.Sill)
  | ring(valley.Sill)
  | space
  | tab
  | undo
  | put_first
  | enter
  | help
  | wait(u8)

type Moves = List<Move> where it.size <= 25

fn Player.tick_and_check(edit self) {
  before = copy @state.game
  @state.tick()
  game = @state.game
  warning = game.tracker.report.warning
  for at, cart in game.carts {
    from = before.carts[at].cell
    expect warning.zone.has(from) or not warning.zone.has(cart.cell)
  }

  if game.tally().surprises > before.tally().surprises {
    expect before.carts.any(cart => before.tracker.report.warning.zone.has(cart.cell))
  }
}

test "whatever is played, carts keep out of the zone" (seed: Int, moves: Moves) {
  set_time_limit(120s)
  var player = Player.new(seed: seed)
  player.press("abc ")
  for move in moves {
    match move {
      :fill(sill) => player.press("{sill.key}")
      :fetch(sill) => player.press("{sill.key.upper_ascii()}")
      :ring(sill) => player.press("r{sill.key}")
      :space => player.press(" ")
      :tab => player.press("\t")
      :undo => player.press("\x7f")
      :put_first => player.press("!")
      :enter => player.press("\r")
      :help => player.press("?")
      :wait(ticks) => for _ in 0..4 * Int(ticks) { player.tick_and_check() }
    }
  }

  expect player.sees("Footsteps") or player.sees("Hay in the barn")
}

// These counts were recorded from the game. They guard what the keys order, and when each errand is
// done: a glass that's set or a bell that's rung at another moment changes the rest of the week.
test "a week of fills, fetches, rings and Backspaces ends with its recorded counts" {
  set_time_limit(120s)
  var player = Player.new(seed: 5)
  for _ in 0..7 {
    player.press(" ")
    for keys in ["ajk", "rjAbc\x7f", "jkrd\x7f", "Barkj", "kaj"] {
      player.press(keys)
      player.skip_ticks(week.ticks_per_day / 5)
    }

    player.press("\r")
  }

  expect player.state.game.is_over()
  expect player.state.game.tally()
    == week.Tally { delivered: 305, flattened: 48, spilled: 0, surprises: 0, false_alarms: 321 }
}

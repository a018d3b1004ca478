import ./clerk
import ./player { Player, watch_week }
import ./valley
import ./week

test "the map shows the barn, the well and the sills" {
  var player = Player.new()
  expect player.sees("▟▙") and player.sees("()") and player.sees("⌂a")
}

test "only the farms that have been cleared are on the map" {
  var player = Player.new()
  expect player.look().text().count("⌂") == 6 and player.look().text().count("o?") == 2
  hidden = player.state.game.carts.count(cart => player.state.game.hay.stacks.has(cart.cell))
  in_legend = 1
  expect player.look().text().count("▲ ") == 6 - hidden + in_legend
}

test "the header gives the day, the daylight that's left, the hay and the false alarms" {
  set_time_limit(120s)
  watch_week(4, (state, screen) => {
    (today, tally) = (state.game.today, state.game.tally())
    light = (1200 - today.ticks).ceil_div(75)
    expect screen.header().words().list().join(" ")
      == "{today.day.title} {"━".repeat(light)}{"┄".repeat(16 - light)} "
        + "Hay in the barn {tally.delivered}/340 False alarms {tally.false_alarms}"

    expect screen.key_line().starts_with("a-l fill")
  })
}

test "the highlighted cells are the clerk's patch" {
  var player = Player.new()
  expect player.sees("Could be anywhere!")
  player.press("abc ")
  player.wait(7s)
  patch = player.state.game.tracker.report.warning.patch
  expect player.sees("Patch of {patch.size()} cell") and player.sees("+0 ±70 ms")
  screen = player.screen()
  for cell in valley.all_cells {
    expect (screen.paper(cell) == :numbered(inks.Paper.patch.color)) == patch.has(cell)
  }
}

test "a small window is told what it needs, and the clock waits" {
  var player = Player.new(each((40, 24), (79, 24), (80, 23)))
  player.press(" ")
  player.wait(1s)
  expect player.sees("needs 80 by 24") and player.state.game.tracker.now == 0
}

test "a screen of any size can be drawn" (width: u8, height: u8) {
  _ = Player.new((Int(width), Int(height)))
}

test "the clock waits for Space, and Space stops it again" {
  var player = Player.new()
  player.wait(1s)
  expect player.state.game.tracker.now == 0 and player.sees("Space starts the day")
  player.press(" ")
  player.wait(1s)
  player.press(" ")
  player.wait(1s)
  expect player.state.game.tracker.now == 1000 and player.sees("Paused")
}

test "the player is told of a low glass, and then a dry one" {
  var player = Player.new()
  sunny = player.state.game.today.sunny_sills[0]
  player.press("{sunny.key} ")
  player.skip_ticks(550)
  expect player.sees("The glass at {sunny.key} is low")
  player.skip_ticks(150)
  expect player.sees("The glass at {sunny.key} is dry")
}

test "evening shows the footprints and the tally, and only Enter leads on to morning" {
  var player = Player.new()
  player.press("abc ")
  player.play_until_evening()
  player.press("a ")
  expect player.sees("Zz") and player.sees("●:") and player.sees("Loads brought in")
  expect player.state.game.carrier.errands.is_empty()
  player.press("\r")
  expect player.sees("Tuesday") and player.sees("has been cleared") and not player.sees("Zz")
}

test "Sunday ends with a verdict, and only then does n start a new week" {
  set_time_limit(120s)
  var player = Player.new()
  for _ in 0..7 {
    player.press(" ")
    player.play_until_evening()
    if not player.state.game.is_over() { player.press("n\r") }
  }

  player.press("\r ")
  expect player.sees("Sunday") and player.sees("A thin winter") and player.sees("week number 1.")
  player.press("n")
  expect player.sees("Monday") and player.state.seed == 2
}

test "the survey stops the clock, follows the errands, and closes when the clock starts" {
  var player = Player.new()
  player.press(" \t")
  expect player.sees("SURVEY") and not player.state.is_running()
  empty = player.screen().papers()
  player.press("abc")
  expect player.screen().papers() != empty
  player.press("\x7f\x7f")
  expect player.screen().papers() == empty
  player.press(" ")
  expect player.sees("CLERK'S NOTES") and player.state.is_running()
}

test "help gives the timing errors and the goal" {
  var player = Player.new()
  player.press("?")
  expect player.sees("timed to ±70 ms, or ±140 ms once it's low") and player.sees("340 loads")
}

test "the help and the key line explain bells, and nothing is cut off" {
  var player = Player.new()
  player.press(each("", " "))
  keys = player.screen().key_line()
  expect keys.contains("r bell") and keys.trim_end().ends_with("q quit")
  player.press("?")
  for text in [
    "draws him to its house, if he's within 10 cells. You can ring",
    "List the bells. A house's letter sends you to ring there",
    "Start or pause the day",
    "Press any key",
  ] {
    expect player.sees(text)
  }
}

test "the help gives !, and still has room for the story, the goal and every other key" {
  var player = Player.new()
  player.press("?")
  screen = player.screen()
  lines = [13, 14, 16, 19, 22, 23].map(row => screen.line(row).words().list().join(" "))
  expect lines == [
    "three times its usual error. The evening tells you whether he heard.",
    "Farms spread every morning. Bring in 340 loads of hay by Sunday night.",
    "a to l Walk to that house, and set a glass there or refill it",
    "! Move the last errand on your list to the front, if it's urgent",
    "Space Start or pause the day",
    "Press any key to go to the valley.",
  ]
}

test "the day's screen gives ! while it has two errands to work on" {
  var player = Player.new()
  player.press("a" + each("", " ", "  ", "\t"))
  expect not player.sees("! urgent")
  player.press("b")
  expect player.screen().prompt().ends_with("  ! urgent")
  player.press("r")
  expect not player.sees("! urgent")
}

test "the mention of ! hides none of the longest news" {
  var player = Player.new()
  player.press("abcd")
  expect player.screen().prompt()
    == "No glass to spare. Fetch one first, with Shift and its sill's letter.   ! urgent"
}

type Move =
  | fill(valley.Sill)
  | fetch(valley.Sill)
  | ring(valley.Sill)
  | space
  | tab
  | undo
  | put_first
  | enter
  | help
  | wait(u8)

type Moves = List<Move> where it.size <= 25

fn Player.tick_and_check(edit self) {
  before = copy @state.game
  @state.tick()
  game = @state.game
  warning = game.tracker.report.warning
  for at, cart in game.carts {
    from = before.carts[at].cell
    expect warning.zone.has(from) or not warning.zone.has(cart.cell)
  }

  if game.tally().surprises > before.tally().surprises {
    expect before.carts.any(cart => before.tracker.report.warning.zone.has(cart.cell))
  }
}

test "whatever is played, carts keep out of the zone" (seed: Int, moves: Moves) {
  set_time_limit(120s)
  var player = Player.new(seed: seed)
  player.press("abc ")
  for move in moves {
    match move {
      :fill(sill) => player.press("{sill.key}")
      :fetch(sill) => player.press("{sill.key.upper_ascii()}")
      :ring(sill) => player.press("r{sill.key}")
      :space => player.press(" ")
      :tab => player.press("\t")
      :undo => player.press("\x7f")
      :put_first => player.press("!")
      :enter => player.press("\r")
      :help => player.press("?")
      :wait(ticks) => for _ in 0..4 * Int(ticks) { player.tick_and_check() }
    }
  }

  expect player.sees("Footsteps") or player.sees("Hay in the barn")
}

test "a stray tick does nothing in the morning, during a pause or under the help" {
  var player = Player.new()
  player.press(each("abc", "abc  ", "abc ?"))
  player.state.tick()
  expect player.state.game.today.ticks == 0
}

test "r lists the bells, and two can be ordered at built houses that differ" {
  var player = Player.new(seed: 5)
  expect player.sees("2 rings left")
  player.press("r")
  expect player.screen().section("BELLS")[1..].map(line => line.words().list().join(" ")) == [
    "a Bakery maybe",
    "b Chapel maybe",
    "c Inn maybe",
    "d Smithy maybe",
    "j Juniper maybe",
    "k Kestrel maybe",
  ]

  for (keys, answer, left) in [
    ("e", "Nobody lives at e yet.", "2 rings left"),
    ("rj", "Ring bell at j Juniper", "1 ring left"),
    ("rj", "That errand is already on your list.", "1 ring left"),
    ("rk", "then rk", "0 rings left"),
    ("ra", "No rings left. A day allows two", "0 rings left"),
    ("\x7f", "Ring bell at j Juniper", "1 ring left"),
    ("ra", "then ra", "0 rings left"),
  ] {
    player.press(keys)
    expect player.sees(answer) and player.sees(left) and not player.sees("BELLS")
  }

  expect player.state.game.carrier.errands == [:ring(:juniper), :ring(:bakery)]
  player.press(" ")
  player.finish_all_errands()
  expect player.sees("3 in hand") and player.sees("jug ●●●") and player.sees("0 rings left")
}

test "a bell that has been rung today is refused" {
  var player = Player.new()
  player.press("rd ")
  player.wait(1s)
  player.press("rd")
  expect player.sees("The bell at d has already been rung today.") and player.sees("1 ring left")
}

test "the list of bells stops the clock, and a letter in either case orders a ring" {
  var player = Player.new()
  player.press(" r")
  player.wait(1s)
  expect player.state.game.tracker.now == 0 and player.sees("a-l ring that bell")
  player.press(each("c", "C"))
  expect player.state.is_running() and player.state.game.carrier.errands == [:ring(:inn)]
}

test "a bell can be ordered though the clerk says that it's too far" {
  var player = Player.new(seed: 5)
  player.press("jkb ")
  while clerk.advise(player.state.game.tracker.report.warning.patch, :chapel) is not :too_far {
    expect player.state.is_running()
    player.state.tick()
  }

  player.press("rb")
  expect player.state.game.carrier.errands.last() == :ring(:chapel)
}

test "r does nothing in the evening" {
  var player = Player.new()
  player.press(" ")
  player.play_until_evening()
  player.press("rar\r")
  expect player.sees("Tuesday") and player.state.game.carrier.errands.is_empty()
}

test "the survey ignores a bell that's sounding" {
  var player = Player.new(seed: 5)
  player.press("bkj\t")
  planned = player.screen().papers()
  player.press("rj ")
  player.finish_all_errands()
  player.press("\t")
  expect player.sees("♪j") and player.screen().papers() == planned
}

// These counts were taken before the game had `!`.
test "a week of fills, fetches, rings and Backspaces plays as it always has" {
  set_time_limit(120s)
  var player = Player.new(seed: 5)
  for _ in 0..7 {
    player.press(" ")
    for keys in ["ajk", "rjAbc\x7f", "jkrd\x7f", "Barkj", "kaj"] {
      player.press(keys)
      player.skip_ticks(week.ticks_per_day / 5)
    }

    player.press("\r")
  }

  expect player.state.game.is_over()
  expect player.state.game.tally()
    == week.Tally { delivered: 305, flattened: 48, spilled: 0, surprises: 0, false_alarms: 321 }
}

test "keys work in a window that's too small, and a large one has the page in its middle" {
  var player = Player.new(seed: 5), twin = Player.new(seed: 5)
  player.press("ajk")
  player.session.resize((70, 24))
  player.press("\x7f")
  player.session.resize((101, 31))
  twin.press("aj")

  (window, page) = (player.screen(), twin.screen())
  expect window.rows.map(row => row.size) == List.filled(31, 101)
  for y, row in window.rows {
    for x, glyph in row {
      if 3 <= y < 3 + 24 and 10 <= x < 10 + 80 {
        expect glyph == page.rows[y - 3][x - 10]
      } else {
        expect glyph.char == ' ' and glyph.style.background == :numbered(inks.Paper.page.color)
      }
    }
  }
}

test "the week after the highest seed's is the lowest seed's" {
  set_time_limit(120s)
  var player = Player.new(seed: Int.max_value()), twin = Player.new(seed: Int.min_value())
  for _ in 0..7 {
    player.press(" ")
    player.play_until_evening()
    player.press("\r")
  }

  player.press("n")
  expect player.screen() == twin.screen() and player.state.seed == Int.min_value()
}

test "the list of bells opens on every daytime screen, with the patch beside it" {
  var player = Player.new()
  player.press("ab" + each("", " ", "  ", "\t"))
  player.press("r")
  expect player.sees("BELLS") and player.sees("▒▒ patch")
}

// The keys that start and stop the clock, and lead from one day or week to the next.
import ../player { Player }

test "the clock waits for Space, and Space stops it again" {
  var player = Player.new()
  player.wait(1s)
  expect player.state.game.tracker.now == 0 and player.sees("Space starts the day")
  player.press(" ")
  player.wait(1s)
  player.press(" ")
  player.wait(1s)
  expect player.state.game.tracker.now == 1000 and player.sees("Paused")
}

test "a stray tick does nothing in the morning, during a pause or under the help" {
  var player = Player.new()
  player.press(each("abc", "abc  ", "abc ?"))
  player.state.tick()
  expect player.state.game.today.ticks == 0
}

test "the survey stops the clock, follows the errands, and closes when the clock starts" {
  var player = Player.new()
  player.press(" \t")
  expect player.sees("SURVEY") and not player.state.is_running()
  empty = player.screen().papers()
  player.press("abc")
  expect player.screen().papers() != empty
  player.press("\x7f\x7f")
  expect player.screen().papers() == empty
  player.press(" ")
  expect player.sees("CLERK'S NOTES") and player.state.is_running()
}

test "evening shows the footprints and the tally, and only Enter leads on to morning" {
  var player = Player.new()
  player.press("abc ")
  player.play_until_evening()
  player.press("a ")
  expect player.sees("Zz") and player.sees("●:") and player.sees("Loads brought in")
  expect player.state.game.carrier.errands.is_empty()
  player.press("\r")
  expect player.sees("Tuesday") and player.sees("has been cleared") and not player.sees("Zz")
}

test "Sunday ends with a verdict, and only then does n start a new week" {
  set_time_limit(120s)
  var player = Player.new()
  for _ in 0..7 {
    player.press(" ")
    player.play_until_evening()
    if not player.state.game.is_over() { player.press("n\r") }
  }

  player.press("\r ")
  expect player.sees("Sunday") and player.sees("A thin winter") and player.sees("week number 1.")
  player.press("n")
  expect player.sees("Monday") and player.state.seed == 2
}

test "the week after the highest seed's is the lowest seed's" {
  set_time_limit(120s)
  var player = Player.new(seed: Int.max_value()), twin = Player.new(seed: Int.min_value())
  for _ in 0..7 {
    player.press(" ")
    player.play_until_evening()
    player.press("\r")
  }

  player.press("n")
  expect player.screen() == twin.screen() and player.state.seed == Int.min_value()
}

import ./player { Player, watch_week }

test "the header gives the day, the daylight that's left, the hay and the false alarms" {
  set_time_limit(120s)
  watch_week(4, (state, screen) => {
    (today, tally) = (state.game.today, state.game.tally())
    light = (1200 - today.ticks).ceil_div(75)
    expect screen.header().words().list().join(" ")
      == "{today.day.title} {"━".repeat(light)}{"┄".repeat(16 - light)} "
        + "Hay in the barn {tally.delivered}/340 False alarms {tally.false_alarms}"

    expect screen.key_line().starts_with("a-l fill")
  })
}

test "the day's screen gives ! while it has two errands to work on" {
  var player = Player.new()
  player.press("a" + each("", " ", "  ", "\t"))
  expect not player.sees("! urgent")
  player.press("b")
  expect player.screen().prompt().ends_with("  ! urgent")
  player.press("r")
  expect not player.sees("! urgent")
}

test "the mention of ! hides none of the longest news" {
  var player = Player.new()
  player.press("abcd")
  expect player.screen().prompt()
    == "No glass to spare. Fetch one first, with Shift and its sill's letter.   ! urgent"
}

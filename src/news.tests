import ./player { Player, watch_week }

test "the news counts the carts, or names one that's been surprised" {
  set_time_limit(120s)
  var surprises = 0
  watch_week(4, (state, screen) => {
    carts = state.game.carts
    line = screen.news()
    if line.starts_with("THUD!") {
      surprises += 1
      expect carts.any(cart => {
        cart.activity is :frightened and line.contains("surprised {cart.farm.sill.title}'s cart")
      })
    } else {
      expect carts.all(cart => cart.activity is not :frightened) and not line.contains(" 0 ")
      for (activity, words) in [
        (Activity.working, "at work"),
        (:fleeing, "called away"),
        (:waiting, "waiting"),
      ] {
        count = carts.count(cart => cart.activity == activity)
        expect if count == 0 { not line.contains(words) } else { line.contains(" {count} {words}") }
      }
    }
  })

  expect surprises > 0
}

test "the player is told of a low glass, and then a dry one" {
  var player = Player.new()
  sunny = player.state.game.today.sunny_sills[0]
  player.press("{sunny.key} ")
  player.skip_ticks(550)
  expect player.sees("The glass at {sunny.key} is low")
  player.skip_ticks(150)
  expect player.sees("The glass at {sunny.key} is dry")
}

test "the player is told of a spare glass only while there is one" {
  var player = Player.new()
  player.press("ab ")
  expect player.sees("You have a glass to spare")
  player.press("c")
  expect not player.sees("You have a glass to spare")
}

test "each morning names the new farm, and a new glass only on Wednesday and Saturday" {
  var player = Player.new()
  for day in week.Day.all[1..] {
    before = player.state.game.farms()
    player.press(" ")
    player.play_until_evening()
    player.press("\r")
    [farm] = player.state.game.farms().filter(farm => not before.has(farm)) else panic("one farm")
    expect player.sees("{farm.sill.title} Farm ({farm.sill.key}) has been cleared.")
    expect player.sees("a new glass") == (day is :wednesday | :saturday)
  }
}

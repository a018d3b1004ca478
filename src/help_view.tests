import ./player { Player }

test "help gives the timing errors and the goal" {
  var player = Player.new()
  player.press("?")
  expect player.sees("timed to ±70 ms, or ±140 ms once it's low") and player.sees("340 loads")
}

test "the help and the key line explain bells, and nothing is cut off" {
  var player = Player.new()
  player.press(each("", " "))
  keys = player.screen().key_line()
  expect keys.contains("r bell") and keys.trim_end().ends_with("q quit")
  player.press("?")
  for text in [
    "draws him to its house, if he's within 10 cells. You can ring",
    "List the bells. A house's letter sends you to ring there",
    "Start or pause the day",
    "Press any key",
  ] {
    expect player.sees(text)
  }
}

test "the help gives !, and still has room for the story, the goal and every other key" {
  var player = Player.new()
  player.press("?")
  screen = player.screen()
  lines = [13, 14, 16, 19, 22, 23].map(row => screen.line(row).words().list().join(" "))
  expect lines == [
    "three times its usual error. The evening tells you whether he heard.",
    "Farms spread every morning. Bring in 340 loads of hay by Sunday night.",
    "a to l Walk to that house, and set a glass there or refill it",
    "! Move the last errand on your list to the front, if it's urgent",
    "Space Start or pause the day",
    "Press any key to go to the valley.",
  ]
}

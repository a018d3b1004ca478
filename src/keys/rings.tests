// `r`, which lists the bells, and the letter that then orders a ring.
import ../clerk
import ../player { Player }

test "r lists the bells, and two can be ordered at built houses that differ" {
  var player = Player.new(seed: 5)
  expect player.sees("2 rings left")
  player.press("r")
  expect player.screen().section("BELLS")[1..].map(line => line.words().list().join(" ")) == [
    "a Bakery maybe",
    "b Chapel maybe",
    "c Inn maybe",
    "d Smithy maybe",
    "j Juniper maybe",
    "k Kestrel maybe",
  ]

  for (keys, answer, left) in [
    ("e", "Nobody lives at e yet.", "2 rings left"),
    ("rj", "Ring bell at j Juniper", "1 ring left"),
    ("rj", "That errand is already on your list.", "1 ring left"),
    ("rk", "then rk", "0 rings left"),
    ("ra", "No rings left. A day allows two", "0 rings left"),
    ("\x7f", "Ring bell at j Juniper", "1 ring left"),
    ("ra", "then ra", "0 rings left"),
  ] {
    player.press(keys)
    expect player.sees(answer) and player.sees(left) and not player.sees("BELLS")
  }

  expect player.state.game.carrier.errands == [:ring(:juniper), :ring(:bakery)]
  player.press(" ")
  player.finish_all_errands()
  expect player.sees("3 in hand") and player.sees("jug ●●●") and player.sees("0 rings left")
}

test "the list of bells opens on every daytime screen, with the patch beside it" {
  var player = Player.new()
  player.press("ab" + each("", " ", "  ", "\t"))
  player.press("r")
  expect player.sees("BELLS") and player.sees("▒▒ patch")
}

test "the list of bells stops the clock, and a letter in either case orders a ring" {
  var player = Player.new()
  player.press(" r")
  player.wait(1s)
  expect player.state.game.tracker.now == 0 and player.sees("a-l ring that bell")
  player.press(each("c", "C"))
  expect player.state.is_running() and player.state.game.carrier.errands == [:ring(:inn)]
}

test "a bell can be ordered though the clerk says that it's too far" {
  var player = Player.new(seed: 5)
  player.press("jkb ")
  while clerk.advise(player.state.game.tracker.report.warning.patch, :chapel) is not :too_far {
    expect player.state.is_running()
    player.state.tick()
  }

  player.press("rb")
  expect player.state.game.carrier.errands.last() == :ring(:chapel)
}

test "a bell that has been rung today is refused" {
  var player = Player.new()
  player.press("rd ")
  player.wait(1s)
  player.press("rd")
  expect player.sees("The bell at d has already been rung today.") and player.sees("1 ring left")
}

test "a ring is refused first for an unbuilt house, then as one too many, and then as a repeat" {
  var player = Player.new(seed: 5)
  player.press("rd ")
  player.wait(1s)
  player.press(" ")
  expect player.sees("♪d")
  player.press("abrcrd")
  expect player.sees("No rings left") and not player.sees("already been rung")
  player.press("!")
  expect player.errands() == "a b rc" and player.sees("No rings left")
  player.press("re")
  expect player.sees("Nobody lives at e yet.")
}

test "r does nothing in the evening" {
  var player = Player.new()
  player.press(" ")
  player.play_until_evening()
  player.press("rar\r")
  expect player.sees("Tuesday") and player.state.game.carrier.errands.is_empty()
}

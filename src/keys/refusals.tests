// A key that does nothing says why: how long that shows, and how long `!` concerns it.
import ../player { Player }
import ../valley
import ../week

test "an errand that can't be done says why, until the next key" {
  var player = Player.new()
  player.press("abcd")
  expect player.sees("No glass to spare")
  player.press("D")
  expect player.sees("no glass to fetch from d") and not player.sees("No glass to spare")
  wild = valley.Sill.all.filter(sill => not player.state.game.is_built(sill))
  player.press("A{wild[0].key}")
  expect player.sees("Nobody lives at {wild[0].key} yet.")
}

test "a refusal gives way after a few seconds, or at evening" {
  var player = Player.new()
  player.press(" D")
  player.wait(2950ms)
  expect player.sees("no glass to fetch")
  player.wait(50ms)
  expect not player.sees("no glass to fetch")
  while player.state.game.today.ticks < week.ticks_per_day - 1 { player.state.tick() }
  player.press("D")
  player.wait(50ms)
  expect player.sees("Press Enter to go to bed.")
}

test "any key ends a refusal, and a later one gets its own three seconds" {
  var player = Player.new()
  player.press("Dz")
  expect not player.sees("no glass to fetch")
  player.press(" ")
  player.wait(2s)
  player.press("D")
  player.wait(2950ms)
  expect player.sees("no glass to fetch")
  player.wait(50ms)
  expect not player.sees("no glass to fetch")
}

test "the reason that ! did nothing stays for three seconds" {
  var player = Player.with_glasses_set()
  player.press("!")
  player.wait(2950ms)
  expect player.sees("It takes two")
  player.wait(50ms)
  expect not player.sees("It takes two")
}

test "only the very next key concerns a refused order" {
  var player = Player.new(seed: 5)

  // The last is Ctrl-A.
  player.press("abe" + each("!", "z", "\t", "?z", "\x01") + "!")
  expect player.errands() == "b a" and not player.sees("Nobody lives")
}

test "a key with a modifier leaves a refusal showing, but ! then acts on the last errand" {
  var player = Player.new(seed: 5)
  player.press("ajkj\x01")  // The last is Ctrl-A.
  expect player.sees("That errand is already on your list.")
  player.press("!")
  expect player.errands() == "k a j" and not player.sees("already on your list")
}

test "! concerns a refused order for the three seconds that the refusal shows" {
  (time, errands) = each((2950ms, "k a"), (3s, "a k"))
  var player = Player.with_glasses_set()
  player.press("kae")
  player.wait(time)
  player.press("!")
  expect player.errands() == errands
  player.wait(50ms)
  expect not player.sees("Nobody lives")
}

test "a refusal lasts through a pause, and ! still concerns it" {
  var player = Player.new(seed: 5)
  player.press(" ")
  player.wait(1s)
  player.press(" ajkj")
  player.wait(5s)
  expect player.state.stage is :paused and player.sees("That errand is already on your list.")
  player.press("!")
  expect player.errands() == "j a k" and player.state.stage is :paused
}

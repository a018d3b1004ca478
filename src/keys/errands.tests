// The letters that order a fill or a fetch, and Backspace, which drops an errand.
import ../player { Player }

test "a letter sets a glass on its sill, and a capital fetches it" {
  var player = Player.new()
  player.press("a ")
  expect player.sees("Fill a Bakery") and player.sees("3 in hand")
  player.wait(2s)
  expect player.sees("a Bakery") and player.sees("2 in hand") and not player.sees("⌂a")
  player.press("A")
  player.wait(2s)
  expect player.sees("3 in hand") and player.sees("⌂a")
}

test "errands are listed, and Backspace drops the last" {
  var player = Player.new()
  player.press("abAc")
  expect player.sees("then b A c")
  player.press("\x7f\x7f")
  expect player.state.game.carrier.errands == [:fill(:bakery), :fill(:chapel)]
}

test "Backspace works on a terminal that sends it as Ctrl-H" {
  var player = Player.new()
  player.press("ab\x08")
  expect player.state.game.carrier.errands == [:fill(:bakery)]
}

test "both forms of Backspace do the same on every screen" {
  before = each("", " ", "\t", "?", "D", "q", "r")
  screens = ["\x7f", "\x08"].map(backspace => {
    var player = Player.new()
    player.press("abc ")
    player.wait(50ms)
    player.press(before + backspace)
    player.look().text()
  })

  expect screens[0] == screens[1]
}

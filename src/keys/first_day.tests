// Plays "Your first day" from README.md, step by step.
import ../player { Player }
import ../valley { Cell, Sill }

test "the first day goes as README.md says, for a reader who's a little early or late" {
  set_time_limit(120s)
  var player = Player.new(seed: 5)
  expect player.sees("Could be anywhere!") and player.sees("3 in hand")

  player.press("ajk\t")
  expect player.errands() == "a j k" and player.screen().mark(Cell { x: 9, y: 13 }) == "++"

  player.press(" ")
  player.wait(each(8s, 10s, 12s))
  patch = player.state.game.tracker.report.warning.patch.cells()
  expect patch.size <= 20
  expect patch.all(cell => Sill.kestrel.cell.x <= cell.x <= Sill.juniper.cell.x and cell.y > 12)

  player.press("r")
  expect player.screen().section("BELLS").has("d Smithy           sure")
  player.press("d")
  player.finish_errand()
  expect player.sees("♪d")

  while not player.sees("The glass at j is low") {
    expect player.state.is_running()
    player.skip_ticks(10)
  }

  expect player.sees("j Juniper  ☼") and player.sees("k Kestrel  ☼")
  player.press("akj!")
  expect player.errands() == "j a k"

  player.play_until_evening()
  expect player.screen().section("BELLS")[1..] == ["d Smithy          heard"]

  player.press("\rAe")
  expect player.sees("Elm Farm (e) has been cleared.") and player.errands() == "A e"
  player.press("qq")
  expect player.session.has_quit()
}

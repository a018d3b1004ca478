// These tests are of the window's size. Those of the keys are in keys/.
import ./player { Player }

test "a small window is told what it needs, and the clock waits" {
  var player = Player.new(each((40, 24), (79, 24), (80, 23)))
  player.press(" ")
  player.wait(1s)
  expect player.sees("needs 80 by 24") and player.state.game.tracker.now == 0
}

test "a screen of any size can be drawn" (width: u8, height: u8) {
  _ = Player.new((Int(width), Int(height)))
}

test "keys work in a window that's too small, and a large one has the page in its middle" {
  var player = Player.new(seed: 5), twin = Player.new(seed: 5)
  player.press("ajk")
  player.session.resize((70, 24))
  player.press("\x7f")
  player.session.resize((101, 31))
  twin.press("aj")

  (window, page) = (player.screen(), twin.screen())
  expect window.rows.map(row => row.size) == List.filled(31, 101)
  for y, row in window.rows {
    for x, glyph in row {
      if 3 <= y < 3 + 24 and 10 <= x < 10 + 80 {
        expect glyph == page.rows[y - 3][x - 10]
      } else {
        expect glyph.char == ' ' and glyph.style.background == :numbered(inks.Paper.page.color)
      }
    }
  }
}

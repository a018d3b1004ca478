// A Session runs the view with no terminal.

fn screen_at(size: (Int, Int)) -> Text {
  var session = ui.Session.new(size)
  session.render((edit provider) => with ui.View = edit provider { show() }).text()
}

test "the map shows the barn, the well and the sills" {
  screen = screen_at((80, 24))
  expect screen.contains("▟▙") and screen.contains("()") and screen.contains("⌂a")
}

test "a small window is told what it needs" {
  expect screen_at((each(40, 79), 24)).contains("needs 80 by 24")
  expect screen_at((80, 23)).contains("needs 80 by 24")
}

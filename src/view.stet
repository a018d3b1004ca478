// Lays out the screen, and connects it to the keys and the clock.
import extra/term_ui as ui
import extra/tui { Frame }
import ./app { App }
import ./inks { write }
import ./map_view
import ./panel_view
import ./tracking

const columns = 80
const rows = 24
const tick = Duration.from_ms(tracking.tick_millis)

// This runs again after every key or timer, so the state changes only inside a handler.
pub fn show(edit state: App) {
  ui.intercept_keys(event => {
    :key(key, :plain) = event else return false
    state.press(key)
    if state.has_quit { ui.quit() }
    true
  })

  ui.with_size((window_columns, window_rows) => {
    // The clock stops while the valley can't be seen.
    if window_columns < columns or window_rows < rows {
      return ui.text(
        "The valley needs {columns} by {rows}. Enlarge the window, or press q to quit."
      )
    }

    if ui.every("tick", tick) { state.tick() }
    ui.canvas((edit frame) => {
      frame.put_frame(0, 0, inks.blank_page(frame.columns, frame.rows))
      frame.put_frame((window_columns - columns) / 2, (window_rows - rows) / 2, draw(state))
    })
  })
}

fn draw(state: App) -> Frame {
  game = state.game
  var frame = inks.blank_page(columns, rows)
  write(edit frame, 0, 0, "Footsteps in the Water Glass", :strong)
  write(edit frame, 32, 0, "Hay in the barn {game.hay.in_barn}", :hay)
  write(edit frame, map_view.columns + 1, 0, "False alarms {game.false_alarms}", :notice)
  frame.put_frame(0, 1, map_view.draw(game))
  frame.put_frame(map_view.columns + 1, 1, panel_view.draw(game))
  if state.refusal is some(reason) { write(edit frame, 0, rows - 3, reason, :alarm) }
  write(edit frame, 0, rows - 1, "a-l set or refill  A-L fetch  Backspace undo  q quit", :faint)
  frame
}

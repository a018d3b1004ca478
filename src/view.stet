// Lays out the screen, and connects it to the keys and the clock.
import extra/term_ui as ui
import extra/tui { Frame }
import ./game { Game }
import ./inks { write }
import ./map_view
import ./panel_view
import ./tracking
import ./valley { Sill }

const columns = 80
const rows = 24
const tick = Duration.from_ms(tracking.tick_millis)

// This runs again after every key or timer, so the state changes only inside a handler.
pub fn show(edit game: Game) {
  if ui.is_pressed(:char('q')) { ui.quit() }
  ui.with_size((window_columns, window_rows) => {
    // The clock stops while the valley can't be seen.
    if window_columns < columns or window_rows < rows {
      return ui.text(
        "The valley needs {columns} by {rows}. Enlarge the window, or press q to quit."
      )
    }

    handle_keys(edit game)
    if ui.every("tick", tick) { game.tick() }
    ui.canvas((edit frame) => {
      frame.put_frame(0, 0, inks.blank_page(frame.columns, frame.rows))
      frame.put_frame((window_columns - columns) / 2, (window_rows - rows) / 2, draw(game))
    })
  })
}

fn handle_keys(edit game: Game) {
  for sill in Sill.all {
    if not game.is_built(sill) { continue }
    if ui.is_pressed(:char(sill.key)) { _ = game.glasses.fill(sill) }
    if ui.is_pressed(:char(sill.key.upper_ascii())) { _ = game.glasses.fetch(sill) }
  }
}

fn draw(game: Game) -> Frame {
  var frame = inks.blank_page(columns, rows)
  write(edit frame, 0, 0, "Footsteps in the Water Glass", :strong)
  write(edit frame, 32, 0, "Hay in the barn {game.hay.in_barn}", :hay)
  write(edit frame, map_view.columns + 1, 0, "False alarms {game.false_alarms}", :notice)
  frame.put_frame(0, 1, map_view.draw(game))
  frame.put_frame(map_view.columns + 1, 1, panel_view.draw(game))
  write(edit frame, 0, rows - 1, "a-l set or refill  A-L fetch  q quit", :faint)
  frame
}

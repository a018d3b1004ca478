// Connects the game to the keys, the clock and the window.
import extra/term_ui as ui
import ./app { App }
import ./inks
import ./news
import ./page_view { columns, rows }
import ./tracking

const tick = Duration.from_ms(tracking.tick_millis)

// This runs again after every key or timer, so the state changes only inside a handler.
pub fn show(edit state: App, has_colors: Bool) {
  ui.intercept_keys(event => {
    match event {
      :key(key, :plain) => state.press(key)
      :key(:char('h'), :ctrl) => state.press(:backspace)  // as some terminals send it
      :key(_, _) => {
        state.press_with_modifier()
        return false  // so that Ctrl-C and Ctrl-Z still work
      }
      else => return false
    }

    if state.has_quit { ui.quit() }
    true
  })

  ui.with_size((window_columns, window_rows) => {
    // The clock stops while the valley can't be seen.
    if window_columns < columns or window_rows < rows {
      if state.interruption == :confirm_quit { return ui.text(news.quit_question) }
      return ui.text(
        "The valley needs {columns} by {rows}. Enlarge the window, or press q to quit."
      )
    }

    if state.is_running() and ui.every("tick", tick) { state.tick() }
    ui.canvas((edit frame) => {
      frame.put_frame(0, 0, inks.blank_page(frame.columns, frame.rows))
      page = page_view.draw(state, has_colors)
      frame.put_frame((window_columns - columns) / 2, (window_rows - rows) / 2, page)
    })
  })
}

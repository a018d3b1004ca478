// Lays out the screen, and connects it to the keys.
import extra/term_ui as ui
import extra/tui { Frame }
import ./inks { Ink }
import ./map_view

const columns = 80
const rows = 24

pub fn show() {
  if ui.is_pressed(:char('q')) { ui.quit() }
  ui.canvas((edit frame) => {
    if frame.columns < columns or frame.rows < rows { return ask_for_room(edit frame) }
    clear(edit frame)
    frame.put_frame((frame.columns - columns) / 2, (frame.rows - rows) / 2, draw())
  })
}

fn ask_for_room(edit frame: Frame) {
  frame.put(0, 0, "The valley needs {columns} by {rows}.", tui.Style {})
  frame.put(0, 1, "Enlarge the window.", tui.Style {})
}

fn clear(edit frame: Frame) {
  blank = " ".repeat(frame.columns)
  for row in 0..frame.rows { frame.put(0, row, blank, Ink.plain.on(:page)) }
}

fn draw() -> Frame {
  var frame = Frame.new((columns, rows))
  clear(edit frame)
  frame.put(0, 0, "Footsteps in the Water Glass", Ink.strong.on(:page))
  frame.put_frame(0, 1, map_view.draw())
  frame.put(0, rows - 1, "q quit", Ink.faint.on(:page))
  frame
}

// The game's colors, as numbers among the terminal's 256. Each is drawn on a background of ours, so
// the game looks the same on a light terminal. An ink has to differ from its paper even once both
// are cut down to 16 colors.
import extra/tui { Frame, Style }

pub table Ink | color: u8 | is_bold: Bool {
  plain       | 252       | false
  faint       | 245       | false
  strong      | 231       | true
  grass       | 239       | false
  woods       | 65        | false
  pond        | 67        | false
  stubble     | 179       | false
  hay         | 220       | true
  barn        | 167       | false
  water       | 81        | true
  low_water   | 229       | true
  ripple      | 231       | true
  patch       | 172       | false
  margin      | 94        | false
  cart        | 156       | true
  carrier     | 213       | true
  survey      | 108       | false
  notice      | 215       | true
  alarm       | 203       | true
}

pub table Paper | color: u8 {
  page          | 233
  fog           | 235
  sharp         | 23
  fair          | 58
  vague         | 237
  lost          | 16
  trail         | 60
  margin        | 238
  patch         | 94
}

pub fn Ink.on(self, paper: Paper) -> Style {
  Style { color: :numbered(@color), background: :numbered(paper.color), bold: @is_bold }
}

pub fn write(edit frame: Frame, column: Int, row: Int, text: Str, ink: Ink) {
  frame.put(column, row, text, ink.on(:page))
}

pub fn blank_page(columns: Int, rows: Int) -> Frame {
  var frame = Frame.new((columns, rows))
  blank = " ".repeat(columns)
  for row in 0..rows { write(edit frame, 0, row, blank, :plain) }
  frame
}

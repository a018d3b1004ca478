// The game's colors, as numbers among the terminal's 256. Each is drawn on a background of ours, so
// the game looks the same on a light terminal.
import extra/tui { Style }

pub table Ink | color: u8 | is_bold: Bool {
  plain       | 252       | false
  faint       | 245       | false
  strong      | 231       | true
  grass       | 239       | false
  woods       | 65        | false
  pond        | 67        | false
  barn        | 167       | false
  water       | 81        | true
}

pub table Paper | color: u8 {
  page          | 233
  fog           | 235
}

pub fn Ink.on(self, paper: Paper) -> Style {
  Style { color: :numbered(@color), background: :numbered(paper.color), bold: @is_bold }
}

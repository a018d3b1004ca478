// Draws the valley. A cell is two columns wide, which makes it about square.
import extra/tui { Frame }
import ./inks
import ./valley { Cell, Sill }

pub const columns = 2 * valley.width

data Tile { text: Text, ink: inks.Ink }

table ground_tile(ground: valley.Ground) -> Tile {
  :meadow   => Tile { text: "· ", ink: :grass }
  :woods    => Tile { text: "♣♣", ink: :woods }
  :pond     => Tile { text: "~~", ink: :pond }
  :building => Tile { text: "♣♣", ink: :woods }
}

fn put(edit frame: Frame, cell: Cell, tile: Tile) {
  frame.put(2 * cell.x, cell.y, tile.text, tile.ink.on(:fog))
}

pub fn draw() -> Frame {
  var frame = Frame.new((columns, valley.height))
  for cell in valley.all_cells { put(edit frame, cell, ground_tile(cell.ground())) }
  put(edit frame, valley.barn, Tile { text: "▟▙", ink: :barn })
  put(edit frame, valley.well, Tile { text: "()", ink: :water })
  for sill in Sill.all {
    put(edit frame, sill.cell, Tile { text: "⌂{sill.key}", ink: :strong })
  }

  frame
}

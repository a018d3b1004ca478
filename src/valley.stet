// The valley's grid of cells, and what stands on it.

pub const width = 28
pub const height = 19
pub const cell_count = width * height

pub type Column = Int where 0 <= it < width
pub type Row = Int where 0 <= it < height
pub type CellIndex = Int where 0 <= it < cell_count
pub data Cell { x: Column, y: Row }

pub fn Cell.index(self) -> CellIndex { @y * width + @x }

pub fn cell_at(index: CellIndex) -> Cell { Cell { x: index % width, y: index / width } }

pub const all_cells: List<Cell> = List.filled_by(cell_count, index => cell_at(index))

// The distance in moves, where a move may be diagonal.
pub fn Cell.steps_to(self, other: Cell) -> Int { max((@x - other.x).abs(), (@y - other.y).abs()) }

pub fn Cell.squared_distance_to(self, other: Cell) -> Int {
  (@x - other.x) * (@x - other.x) + (@y - other.y) * (@y - other.y)
}

pub fn Cell.shifted(self, across: Int, down: Int) -> Cell? {
  Cell { x: try Column.of(@x + across), y: try Row.of(@y + down) }
}

const around = [(-1, -1), (0, -1), (1, -1), (-1, 0), (1, 0), (-1, 1), (0, 1), (1, 1)]

// The cells that share a side or a corner with this one.
pub fn Cell.touching(self) -> List<Cell> {
  claim every cell in result { cell.steps_to(self) == 1 }
  claim every cell: Cell {
    if cell.steps_to(self) == 1 { result.has(cell) }
  }

  around.filter_map(((across, down)) => @shifted(across, down))
}

// A windowsill's key is its letter on the map. The first four are in the village.
pub table Sill | key: Char | title: Str | cell: Cell {
  bakery       | 'a'       | "Bakery"   | Cell { x: 11, y: 7 }
  chapel       | 'b'       | "Chapel"   | Cell { x: 16, y: 6 }
  inn          | 'c'       | "Inn"      | Cell { x: 17, y: 11 }
  smithy       | 'd'       | "Smithy"   | Cell { x: 11, y: 12 }
  elm          | 'e'       | "Elm"      | Cell { x: 2, y: 2 }
  fern         | 'f'       | "Fern"     | Cell { x: 13, y: 1 }
  gorse        | 'g'       | "Gorse"    | Cell { x: 25, y: 2 }
  hazel        | 'h'       | "Hazel"    | Cell { x: 26, y: 9 }
  ivy          | 'i'       | "Ivy"      | Cell { x: 24, y: 16 }
  juniper      | 'j'       | "Juniper"  | Cell { x: 14, y: 17 }
  kestrel      | 'k'       | "Kestrel"  | Cell { x: 3, y: 16 }
  larch        | 'l'       | "Larch"    | Cell { x: 1, y: 9 }
}

pub const barn = Cell { x: 14, y: 9 }
pub const well = Cell { x: 14, y: 12 }

pub type Ground = meadow | woods | pond | building

// T is woods, and ~ is a pond.
const landscape: [Str; height] = [
  "TTT....TT.........TT....TTTT",
  "T.......T..........T.......T",
  "............................",
  "............................",
  "T.........T.................",
  "TT.......TT.........~~.....T",
  "T..................~~~~...TT",
  "....................~~......",
  "............................",
  "............................",
  "............................",
  "T......~~...................",
  "TT....~~~............T.....T",
  "T...................TT....TT",
  "...........................T",
  "................T...........",
  "................TT..........",
  "T..........................T",
  "TTT...TT..........TT.....TTT",
]

fn read_ground(cell: Cell) -> Ground {
  if cell == barn or cell == well or Sill.all.any(sill => sill.cell == cell) { return :building }
  match landscape[cell.y][cell.x] {
    'T' => :woods
    '~' => :pond
    else => :meadow
  }
}

const grounds: List<Ground> = all_cells.map(cell => read_ground(cell))

pub fn Cell.ground(self) -> Ground { grounds[@index()] }

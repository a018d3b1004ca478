// A set of the valley's cells.
import ./valley { Cell }

pub type Area { members: List<Bool> } where members.size == valley.cell_count

pub fn Area.has(self, cell: Cell) -> Bool { @members[cell.index()] }

pub inline fn Area.of(is_member: fn(Cell) -> Bool) -> Area {
  Area { members: List.filled_by(valley.cell_count, index => is_member(valley.cell_at(index))) }
}

pub fn Area.size(self) -> Int { @members.count(is_member => is_member) }

pub fn Area.cells(self) -> List<Cell> {
  claim every cell: Cell { result.has(cell) == @has(cell) }

  prove every cell: Cell { valley.all_cells[cell.index()] == cell }
  valley.all_cells.filter(cell => @has(cell))
}

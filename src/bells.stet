// The dinner bells. Each house has one, which draws the giant if he's near enough to hear it.
import ./valley { Cell, Sill }

// In cells, in a straight line.
pub const earshot = 10

pub fn is_in_earshot(cell: Cell, house: Sill) -> Bool {
  spec across = cell.x - house.cell.x
  spec down = cell.y - house.cell.y
  claim result == (across * across + down * down <= 100)

  cell.squared_distance_to(house.cell) <= earshot * earshot
}

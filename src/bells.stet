// The dinner bells. Each house has one, which draws the giant if he's near enough to hear it.
import ./tremors { Millis }
import ./valley { Cell, Sill }

// In cells, in a straight line.
pub const earshot = 10

pub const rings_per_day = 2

pub data Ring { house: Sill, rung_at: Millis, was_heard: Bool }

pub fn is_in_earshot(cell: Cell, house: Sill) -> Bool {
  spec across = cell.x - house.cell.x
  spec down = cell.y - house.cell.y
  claim result == (across * across + down * down <= 100)

  cell.squared_distance_to(house.cell) <= earshot * earshot
}

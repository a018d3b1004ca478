// The dinner bells. Each house has one, which draws the giant if he's near enough to hear it.
//
// Claims and spec functions spell out these constants' values on purpose. If they used the names, a
// slip in a constant would change the rule along with the code, and would still be proved.
import ./tremors { Millis, TimingError }
import ./valley { Cell, Sill }

// In cells, in a straight line.
pub const earshot = 10

pub const rings_per_day = 2

pub const sound_millis = 8000

pub data Ring { house: Sill, rung_at: Millis, was_heard: Bool }

pub fn is_in_earshot(cell: Cell, house: Sill) -> Bool {
  spec across = cell.x - house.cell.x
  spec down = cell.y - house.cell.y
  claim result == (across * across + down * down <= 100)  // 10 cells, squared

  cell.squared_distance_to(house.cell) <= earshot * earshot
}

pub fn is_sounding(house: Sill, moment: Millis, rings: [Ring]) -> Bool {
  rings.any(ring => ring.house == house and 0 <= moment - ring.rung_at < sound_millis)
}

// The error of a tremor that reaches this house's glass at `arrival`.
pub fn timing_error(
  usual: TimingError,
  house: Sill,
  arrival: Millis,
  rings: [Ring],
) -> TimingError {
  claim result == usual * error_factor(house, arrival, rings)

  if is_sounding(house, arrival, rings) { 3 * usual } else { usual }
}

pub spec fn error_factor(house: Sill, arrival: Int, rings: [Ring]) -> Int {
  is_rattled = any ring in rings {
    ring.house == house and ring.rung_at <= arrival < ring.rung_at + 8000
  }

  if is_rattled { 3 } else { 1 }
}

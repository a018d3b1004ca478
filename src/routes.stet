// Finds the way across the meadows, for those who go by cart or on foot. They don't cut corners.
import ./valley { Cell }

const sides = [(0, -1), (0, 1), (-1, 0), (1, 0)]

// Returns the first move on a shortest way to any of the goals, or `from` if it's one of them.
// Returns none if there's no way on which `may_move` allows every move.
pub inline fn first_move(from: Cell, goals: [Cell], may_move: fn(Cell, Cell) -> Bool) -> Cell? {
  if goals.has(from) { return from }

  // The search spreads out from the goals, so the move is the first cell that it finds which can be
  // entered from `from`.
  var queue = copy goals, is_queued = List.filled(valley.cell_count, false), at = 0
  for goal in goals { is_queued[goal.index()] = true }
  while at < queue.size {
    cell = queue[at]
    at += 1
    if cell.ground() is not :meadow { continue }
    if (cell.x - from.x).abs() + (cell.y - from.y).abs() == 1 and may_move(from, cell) {
      return cell
    }

    for (across, down) in sides {
      if cell.shifted(across, down) is some(next)
          and not is_queued[next.index()]
          and may_move(next, cell) {
        is_queued[next.index()] = true
        queue.push(next)
      }
    }
  }

  none
}

// The number of moves that it takes, or none if there's no way.
fn walk(from: Cell, to: Cell, is_open: fn(Cell) -> Bool) -> Int? {
  var cell = from, moves = 0
  while cell != to {
    cell = try first_move(cell, [to], (_, next) => is_open(next))
    expect cell.ground() is :meadow and is_open(cell)
    moves += 1
  }

  moves
}

test "the way is as short as it can be" {
  expect walk(Cell { x: 2, y: 3 }, Cell { x: 9, y: 8 }, _ => true) == 12
}

test "the way goes round a pond, and through a gap in the closed cells" {
  expect walk(Cell { x: 18, y: 6 }, Cell { x: 23, y: 6 }, _ => true) == 9
  expect walk(Cell { x: 4, y: 8 }, Cell { x: 6, y: 8 }, cell => cell.x != 5 or cell.y == 10) == 6
}

test "there's no way through a wall of closed cells, or to a closed goal" {
  wall = each(5, 8)
  expect walk(Cell { x: 4, y: 8 }, Cell { x: 8, y: 8 }, cell => cell.x != wall) is none
}

test "no meadow is cut off" {
  for cell in valley.all_cells.filter(cell => cell.ground() is :meadow) {
    expect first_move(cell, [Cell { x: 14, y: 10 }], (_, _) => true) is not none
  }
}

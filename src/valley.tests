test "each cell has its own index" {
  expect all_cells.size == 532
  for index, cell in all_cells { expect cell.index() == index }
}

test "a diagonal move counts as one step" {
  expect Cell { x: 3, y: 3 }.steps_to(Cell { x: 4, y: 2 }) == 1
  expect Cell { x: 3, y: 3 }.steps_to(Cell { x: 1, y: 8 }) == 5
}

test "each sill has its own key and its own building" {
  expect Set.of(Sill.all.map(sill => sill.key)).size == Sill.all.size
  expect all_cells.count(cell => cell.ground() is :building) == Sill.all.size + 2
}

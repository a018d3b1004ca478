test "the giant roams widely, one cell at a time" (seed: u32) {
  var rng = random.new(seed), giant = Giant.new(Cell { x: 0, y: 0 }), visited = Set<Cell>()
  for _ in 0..300 {
    before = giant.cell
    giant.step([], edit rng)
    expect giant.cell.steps_to(before) == 1 and giant.cell.ground() is not :building
    visited.add(giant.cell)
  }

  expect visited.size > 50
}

test "the giant roams widely, one cell at a time" (seed: u32) {
  var rng = random.new(seed), giant = Giant.new(Cell { x: 0, y: 0 }), visited = Set<Cell>()
  for _ in 0..300 {
    before = giant.cell
    giant.step([], edit rng)
    expect giant.cell.steps_to(before) == 1 and giant.cell.ground() is not :building
    visited.add(giant.cell)
  }

  expect visited.size > 50
}

// Returns the cells that he steps on.
fn Giant.walk(edit self, steps: Size, edit rng: Rng) -> List<Cell> {
  var feet = List<Cell>()
  for _ in 0..steps {
    @step([], edit rng)
    feet.push(@cell)
  }

  feet
}

fn cells_in_row(y: valley.Row, from: Int, to: Int) -> List<Cell> {
  valley.all_cells.filter(cell => cell.y == y and from <= cell.x <= to)
}

test "earshot is ten cells in a straight line" {
  (cell, hears) =
    each((Cell { x: 16, y: 9 }, true), (Cell { x: 18, y: 3 }, true), (Cell { x: 16, y: 8 }, false))

  var giant = Giant.new(cell)
  expect giant.hear_bell(:hazel) == hears
}

test "he walks straight to a bell, dances 12 steps, and then wanders as before" (seed: u32) {
  var rng = random.new(seed), giant = Giant.new(Cell { x: 16, y: 9 })
  expect giant.hear_bell(:hazel)
  expect giant.walk(4, edit rng) == cells_in_row(9, 17, 20)

  // A bell that he can't hear changes none of it.
  if each(false, true) { expect not giant.hear_bell(:larch) }
  expect giant.walk(5, edit rng) == cells_in_row(9, 21, 25)
  expect giant.walk(12, edit rng).all(foot => foot.steps_to(Sill.hazel.cell) == 1)

  var wanderer = Giant { cell: giant.cell, destination: Cell { x: 16, y: 9 } }, same_rng = copy rng
  expect giant.walk(20, edit rng) == wanderer.walk(20, edit same_rng)
}

test "a later bell that he hears replaces the earlier one, and gets a whole dance" (seed: u32) {
  var rng = random.new(seed), giant = Giant.new(Cell { x: 16, y: 9 })
  expect giant.hear_bell(:hazel)

  // He's at 20,9, or halfway through his dance.
  _ = giant.walk(each(4, 15), edit rng)
  expect giant.hear_bell(:gorse)
  _ = giant.walk(giant.cell.steps_to(Sill.gorse.cell) - 1, edit rng)
  for _ in 0..12 {
    expect giant.cell.steps_to(Sill.gorse.cell) == 1 and giant.lure is not none
    giant.step([], edit rng)
  }

  expect giant.lure is none
}

test "on his way to a bell he goes round the barn and the well" (seed: u32) {
  var rng = random.new(seed), giant = Giant.new(Cell { x: 14, y: 8 })
  expect giant.hear_bell(:juniper)
  expect giant.walk(8, edit rng).map(foot => ((foot.x - 14).abs(), foot.y))
    == [(1, 9), (0, 10), (0, 11), (1, 12), (0, 13), (0, 14), (0, 15), (0, 16)]
  expect giant.walk(12, edit rng).all(foot => foot.steps_to(Sill.juniper.cell) == 1)
}

test "from every cell in earshot of every house, he gets there, dances and is free again" {
  house = each(Sill.all)
  var rng = random.new(1)
  for start in valley.all_cells.filter(cell => cell.ground() is not :building) {
    var giant = Giant.new(start)
    if not giant.hear_bell(house) { continue }
    while giant.cell.steps_to(house.cell) > 1 {
      distance = giant.cell.squared_distance_to(house.cell)
      giant.step([], edit rng)
      expect giant.cell.squared_distance_to(house.cell) < distance
    }

    expect giant.walk(12, edit rng).all(foot => foot.steps_to(house.cell) == 1)
    expect giant.lure is none
  }
}

// The giant, who ambles from one place that takes his fancy to the next.
import random { Rng }
import ./valley { Cell }

// How often he lurches in some direction other than the one he meant.
const stumble_chance = 0.3

pub type Giant { pub readonly cell: Cell, destination: Cell }

pub fn Giant.new(cell: Cell) -> Giant { Giant { cell, destination: cell } }

// Takes one step. He's fond of `haunts`, and chooses one of them as his next destination more often
// than not.
pub fn Giant.step(edit self, haunts: [Cell], edit rng: Rng) {
  claim @cell.steps_to(old @cell) <= 1
  claim @cell == old @cell or @cell.ground() is not :building

  if @cell == @destination { @destination = choose_destination(haunts, edit rng) }

  var footings = @cell.touching().filter(cell => cell.ground() is not :building)
  rng.shuffle(edit footings)
  footing = if rng.chance(stumble_chance) {
    footings.first()
  } else {
    footings.min_by(cell => cell.squared_distance_to(@destination))
  }

  @cell = footing else panic("no cell is hemmed in by buildings")
}

fn choose_destination(haunts: [Cell], edit rng: Rng) -> Cell {
  if rng.chance(0.6) and rng.choice(haunts) is some(haunt) { return haunt }
  rng.choice(valley.all_cells.filter(cell => cell.ground() is :meadow))
    else panic("the valley has meadows")
}

// The giant, who ambles from one place that takes his fancy to the next, unless a bell draws him.
import random { Rng }
import ./bells
import ./valley { Cell, Sill }

// How often he lurches in some direction other than the one he meant.
const stumble_chance = 0.3

// Claims here and in tracking.stet spell this out on purpose, so that a slip fails their proofs.
const dance_steps = 12

type StepsLeft = Int where 1 <= it <= dance_steps

// A bell that he has heard. He walks to its house, and then dances beside it.
pub data Lure { house: Sill, dance_left: StepsLeft }

pub type Giant { pub readonly cell: Cell, destination: Cell, pub readonly lure: Lure? = none }

pub fn Giant.new(cell: Cell) -> Giant { Giant { cell, destination: cell } }

// Returns whether he hears the bell that's being rung at this house.
pub fn Giant.hear_bell(edit self, house: Sill) -> Bool {
  claim result == bells.is_in_earshot(@cell, house) and @cell == old @cell
  claim if result { @lure == Lure { house, dance_left: 12 } } else { self == old self }

  if not bells.is_in_earshot(@cell, house) { return false }
  @lure = Lure { house, dance_left: dance_steps }
  true
}

pub spec fn Giant.forgot_bell(self, before: Giant) -> Bool {
  self == Giant { ..before, lure: none }
}

pub fn Giant.forget_bell(edit self) { @lure = none }

spec fn can_step(from: Cell, to: Cell) -> Bool {
  to.steps_to(from) == 1 and to.ground() is not :building
}

spec fn is_nearest_step(from: Cell, to: Cell, house: Sill) -> Bool {
  every other: Cell {
    if can_step(from, other) {
      to.squared_distance_to(house.cell) <= other.squared_distance_to(house.cell)
    }
  }
}

// Whether this is how a step from `from` may leave him, if `drawn_by` was his lure before it.
pub spec fn Giant.stepped(self, from: Cell, drawn_by: Lure?) -> Bool {
  if not can_step(from, @cell) { return false }
  lure = drawn_by else return @lure is none
  if from.steps_to(lure.house.cell) != 1 {
    return is_nearest_step(from, @cell, lure.house) and @lure == lure
  }

  @cell.steps_to(lure.house.cell) == 1 and match @lure {
    none => lure.dance_left == 1
    some(next) => next.house == lure.house and next.dance_left == lure.dance_left - 1
  }
}

// Takes one step. When no bell draws him he's fond of `haunts`, and chooses one of them as his next
// destination more often than not.
pub fn Giant.step(edit self, haunts: [Cell], edit rng: Rng) {
  claim @stepped(old @cell, old @lure)

  match @lure {
    none => @wander(haunts, edit rng)
    some(lure) if @cell.steps_to(lure.house.cell) == 1 => @dance(lure, edit rng)
    some(lure) => @approach(lure.house, edit rng)
  }
}

// The cells that he could step to. They're shuffled, so that chance settles any tie.
fn Giant.footings(self, edit rng: Rng) -> List<Cell> {
  claim every cell: Cell { result.has(cell) == can_step(@cell, cell) }

  var footings = @cell.touching().filter(cell => cell.ground() is not :building)
  rng.shuffle(edit footings)
  footings
}

fn Giant.wander(edit self, haunts: [Cell], edit rng: Rng) {
  if @cell == @destination { @destination = choose_destination(haunts, edit rng) }

  footings = @footings(edit rng)
  footing = if rng.chance(stumble_chance) {
    footings.first()
  } else {
    footings.min_by(cell => cell.squared_distance_to(@destination))
  }

  @cell = footing else panic("no cell is hemmed in by buildings")
}

fn Giant.approach(edit self, house: Sill, edit rng: Rng) {
  claim can_step(old @cell, @cell) and is_nearest_step(old @cell, @cell, house)

  @cell = @footings(edit rng).min_by(cell => cell.squared_distance_to(house.cell))
    else panic("no cell is hemmed in by buildings")
}

fn Giant.dance(edit self, lure: Lure, edit rng: Rng) {
  @cell = @footings(edit rng).first_where(cell => cell.steps_to(lure.house.cell) == 1)
    else panic("there's room to dance around every house")
  @lure = if lure.dance_left > 1 { Lure { ..lure, dance_left: lure.dance_left - 1 } } else { none }
}

fn choose_destination(haunts: [Cell], edit rng: Rng) -> Cell {
  if rng.chance(0.6) and rng.choice(haunts) is some(haunt) { return haunt }
  rng.choice(valley.all_cells.filter(cell => cell.ground() is :meadow))
    else panic("the valley has meadows")
}

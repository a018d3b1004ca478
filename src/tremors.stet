// How shaking spreads through the ground, and what a glass records of it.
import ./valley { Cell }

// A time on the game's clock, or the difference between two, in milliseconds.
pub type Millis = Int
pub type TimingError = Millis where it >= 0

// `squared_travel_time` spells this out on purpose, so that a slip here fails the proof.
const millis_per_cell = 40

// How long shaking takes to go in a straight line between two cells, rounded down.
pub fn travel_time(from: Cell, to: Cell) -> Millis {
  claim result >= 0
  claim result * result <= squared_travel_time(from, to) < (result + 1) * (result + 1)

  (from.squared_distance_to(to) * millis_per_cell * millis_per_cell).isqrt()
}

spec fn squared_travel_time(from: Cell, to: Cell) -> Int {
  40 * 40 * ((from.x - to.x) * (from.x - to.x) + (from.y - to.y) * (from.y - to.y))
}

// The glass at `place` was seen to tremble at `time`, give or take `error`.
pub data Tremor { place: Cell, time: Millis, error: TimingError }

// Whether a foot that landed on `cell` at `moment` could have made all of these tremors.
pub spec fn explains(cell: Cell, moment: Millis, tremors: [Tremor]) -> Bool {
  every tremor in tremors {
    -tremor.error <= tremor.time - (moment + travel_time(cell, tremor.place)) <= tremor.error
  }
}

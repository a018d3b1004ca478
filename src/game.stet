// One game, and what happens on each tick of its clock.
import random
import ./glasses { Glasses }
import ./tracking { Tracker }
import ./valley { Cell, Sill }

const first_glasses = 3

pub type Game { pub readonly tracker: Tracker, pub glasses: Glasses }

// The same seed and the same keys at the same ticks give the same game.
pub fn Game.new(seed: Int) -> Game {
  var rng = random.stream(seed, 0)
  start = Cell {
    x: rng.below(valley.width),
    y: if rng.chance(0.5) { 0 } else { valley.height - 1 },
  }

  Game { tracker: Tracker.new(start, random.stream(seed, 1)), glasses: Glasses.new(first_glasses) }
}

pub fn Game.tick(edit self) {
  for sill in Sill.all { @glasses.evaporate(sill, 1) }
  _ = @tracker.tick(@glasses, [])
}

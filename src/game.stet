// One game, and what happens on each tick of its clock.
import random { Rng }
import ./farms { Farm }
import ./glasses { Glasses }
import ./hay { Hay }
import ./tracking { Tracker }
import ./valley { Cell, Sill }

const first_glasses = 3
const first_farms = 2
const first_stacks = 3
const ticks_per_stack = 120

pub type Game {
  rng: Rng,
  ticks: Size = 0,
  // The farms that are yet to be cleared, in the order that they will be.
  wild_farms: List<Farm>,
  pub readonly farms: List<Farm> = [],
  pub readonly hay: Hay = Hay.new(),
  pub readonly tracker: Tracker,
  pub glasses: Glasses = Glasses.new(first_glasses),
}

// The same seed and the same keys at the same ticks give the same game.
pub fn Game.new(seed: Int) -> Game {
  var rng = random.stream(seed, 0)
  start = Cell { x: rng.below(valley.width), y: rng.below(2) * (valley.height - 1) }
  wild_farms = rng.sample(Farm.all, Farm.all.size)
  var game = Game { rng, wild_farms, tracker: Tracker.new(start, random.stream(seed, 1)) }
  for _ in 0..first_farms { game.clear_farm() }
  game
}

fn Game.clear_farm(edit self) {
  farm = @wild_farms.remove(0)
  @farms.push(farm)
  for _ in 0..first_stacks { @raise_stack(farm) }
}

// Whether there's a house at this sill yet.
pub fn Game.is_built(self, sill: Sill) -> Bool { @wild_farms.all(farm => farm.sill != sill) }

fn Game.raise_stack(edit self, farm: Farm) {
  bare = farm.field().filter(plot => not @hay.stacks.has(plot))
  if @rng.choice(bare) is some(plot) { @hay.raise(plot) }
}

pub fn Game.tick(edit self) {
  @ticks += 1
  for sill in Sill.all { @glasses.evaporate(sill, 1) }
  if @ticks % ticks_per_stack == 0 {
    for farm in copy @farms { @raise_stack(farm) }
  }

  if @tracker.tick(@glasses, @hay.stacks.keys()) is :landed(foot) { @hay.flatten(foot) }
}

fn Game.run(edit self, time: Duration) {
  for _ in 0..time.ms() / tracking.tick_millis { @tick() }
}

test "a game starts with the village and two farms" (seed: Int) {
  game = Game.new(seed)
  expect Sill.all.count(sill => game.is_built(sill)) == 6
  expect game.hay.stacks.size == 6
}

test "the mowers raise stacks in the fields, and the giant flattens some" {
  var game = Game.new(1)
  game.run(55s)
  expect game.hay.raised > 6 and game.hay.flattened > 0
  expect game.hay.stacks.all(stack => game.farms.any(farm => farm.field().has(stack)))
}

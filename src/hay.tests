const plot = Cell { x: 4, y: 2 }
const next_plot = Cell { x: 5, y: 2 }

test "a cart carries one stack, and delivers it once" {
  var hay = Hay.new()
  for cell in [plot, plot, next_plot] { hay.raise(cell) }
  for cell in [plot, next_plot] { hay.load(:elm, cell) }
  for _ in 0..2 { hay.unload(:elm) }
  expect hay.raised == 2 and hay.in_barn == 1 and hay.stacks.keys() == [next_plot]
}

test "flattened hay can't be loaded, and a new stack replaces it" {
  var hay = Hay.new()
  hay.raise(plot)
  for _ in 0..2 { hay.flatten(plot) }
  hay.load(:elm, plot)
  expect hay.flattened == 1 and hay.loaded.is_empty() and hay.ruins.has(plot)
  hay.raise(plot)
  expect hay.ruins.is_empty()
}

test "a spilled load never reaches the barn" {
  var hay = Hay.new()
  hay.raise(plot)
  hay.load(:elm, plot)
  hay.spill(:elm)
  hay.unload(:elm)
  expect hay.spilled == 1 and hay.in_barn == 0
}

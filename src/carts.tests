import ./area { Area }
import ./clerk { Report }
import ./tremors { Tremor }
import ./valley { Sill }

fn warning_at(suspects: [Cell]) -> Warning { Warning.around(Area.of(cell => suspects.has(cell))) }

fn full_field(farm: Farm) -> Hay {
  var hay = Hay.new()
  for plot in farm.field() { hay.raise(plot) }
  hay
}

fn Cart.drive(edit self, turns: Int, warning: Warning, edit hay: Hay) {
  for _ in 0..turns { @take_turn(warning, edit hay) }
}

test "a cart that's left in peace brings in its whole field" {
  farm = each(Farm.all)
  var cart = Cart.new(farm), hay = full_field(farm)
  cart.drive(200, warning_at([]), edit hay)
  expect hay.in_barn == 6 and farm.field().has(cart.cell)
}

test "a cart drives around a patch that's in its way" {
  warning = warning_at([Cell { x: 9, y: 8 }])
  var cart = Cart.new(:larch), hay = full_field(:larch)
  for _ in 0..40 {
    cart.take_turn(warning, edit hay)
    expect not warning.zone.has(cart.cell)
  }

  expect hay.in_barn > 0
}

test "a cart waits with its load while the patch covers the barn" {
  warning = warning_at([valley.barn])
  var cart = Cart.new(:larch), hay = full_field(:larch)
  cart.drive(40, warning, edit hay)
  expect cart.activity is :waiting and hay.loaded.has(:larch) and cart.is_stopped_by(warning, hay)
}

test "a cart in the patch leaves at once, without the hay" {
  warning = warning_at([Farm.larch.corner])
  var cart = Cart.new(:larch), hay = full_field(:larch)
  cart.drive(3, warning, edit hay)
  expect not warning.zone.has(cart.cell) and hay.stacks.size == 6
}

test "a cart in the margin won't cross the patch to get out" {
  wall = valley.all_cells.filter(cell => cell.x == 2)
  from = Cell { x: 1, y: 8 }
  expect choose_move(from, [], warning_at(wall)) == Move { to: from, activity: :fleeing }
}

test "a cart leaving the patch doesn't turn into a dead end of the margin" {
  warning = Report.new([
    Tremor { place: Sill.bakery.cell, time: 164, error: 70 },
    Tremor { place: Sill.elm.cell, time: 359, error: 70 },
  ]).warning

  var cell = Cell { x: 12, y: 1 }
  expect warning.patch.has(cell)
  for _ in 0..8 { cell = choose_move(cell, [], warning).to }
  expect warning.risk(cell) == :clear
}

test "a cart stays put when the giant could be anywhere" {
  var cart = Cart.new(:elm), hay = full_field(:elm)
  cart.drive(5, warning_at(valley.all_cells), edit hay)
  expect cart.cell == Farm.elm.corner and hay.loaded.is_empty()
}

test "a footstep beside a cart spills its load, and stops it for a while" {
  calm = warning_at([])
  var cart = Cart.new(:larch), hay = full_field(:larch)
  cart.drive(1, calm, edit hay)
  expect not cart.feel_footstep(Cell { x: 5, y: 8 }, edit hay)
  expect cart.feel_footstep(Cell { x: 4, y: 9 }, edit hay)
  cart.drive(fright_turns, calm, edit hay)
  expect hay.spilled == 1 and cart.cell == Farm.larch.corner and cart.activity is :frightened
  cart.drive(1, calm, edit hay)
  expect hay.loaded.has(:larch)
}

test "a cart that's still frightened isn't surprised again" {
  var cart = Cart.new(:larch), hay = full_field(:larch)
  expect cart.feel_footstep(cart.cell, edit hay)
  cart.drive(fright_turns - 1, warning_at([]), edit hay)
  expect not cart.feel_footstep(cart.cell, edit hay)
  cart.drive(1, warning_at([]), edit hay)
  expect cart.feel_footstep(cart.cell, edit hay)
}

test "a cart leaves the other farms' hay alone" {
  farm = each(Farm.all)
  var cart = Cart.new(farm), hay = Hay.new()
  for cell in valley.all_cells { hay.raise(cell) }
  cart.drive(300, warning_at([]), edit hay)
  expect valley.all_cells.filter(cell => not hay.stacks.has(cell)) == farm.field()
}

// The fewest moves to a clear cell, from each meadow that has a way there which heeds the warning.
fn moves_to_safety(warning: Warning) -> Map<Cell, Int> {
  meadows = valley.all_cells.filter(cell => cell.ground() is :meadow)
  var found = Map<Cell, Int>(), ring = meadows.filter(cell => not warning.zone.has(cell)), moves = 0
  while not ring.is_empty() {
    for cell in ring { found[cell] = moves }
    moves += 1
    ring = meadows.filter(from => {
      sides = from.touching().filter(to => to.x == from.x or to.y == from.y)
      not found.has(from)
        and sides.any(to => found.has(to) and Int(warning.risk(to)) <= Int(warning.risk(from)))
    })
  }

  found
}

test "a cart that's called away takes the shortest way out, and stays put only if there's none" (
  suspects: List<Cell>,
) {
  set_time_limit(120s)
  warning = warning_at(suspects)
  moves = moves_to_safety(warning)
  for from in warning.zone.cells().filter(cell => cell.ground() is :meadow) {
    to = choose_move(from, [], warning).to
    expect if moves.get(from) is some(count) { moves.get(to) == count - 1 } else { to == from }
  }
}

import ./app { App }
import ./map_view
import ./panel_view
import ./player { Player }
import ./screen { Screen }

fn Game.run(edit self, time: Duration) {
  for _ in 0..time.ms() / tracking.tick_millis { @tick() }
}

test "a game starts with the village and two farms" (seed: Int) {
  game = Game.new(seed)
  expect Sill.all.count(sill => game.is_built(sill)) == 6
  expect game.hay.stacks.size == 6
}

test "the mowers raise stacks in the fields, and the giant flattens some" {
  var game = Game.new(1)
  game.run(55s)
  expect game.hay.raised > 6 and game.hay.flattened > 0
  expect game.hay.stacks.all(stack => game.farms().any(farm => farm.field().has(stack)))
}

test "the map and the panel give no hint of the giant beyond the clerk's report" {
  var here = Game.new(1), there = Game.new(1)
  here.tracker = Tracker.new(Cell { x: 8, y: 6 }, random.new(1))
  there.tracker = Tracker.new(Cell { x: 19, y: 12 }, random.new(1))
  here.run(4s)
  there.run(4s)
  expect here.trail.size == 2 and here.trail != there.trail
  has_colors = each(true, false)
  expect map_view.draw_patch(here, has_colors).runs()
    == map_view.draw_patch(there, has_colors).runs()
  expect panel_view.draw_report(here).runs() == panel_view.draw_report(there).runs()
}

fn with_glasses_on(sills: [Sill]) -> Game {
  var game = Game.new(1)
  for sill in sills { _ = game.glasses.fill(sill) }
  game
}

fn with_giant_at(start: Cell, sills: [Sill], seed: Int) -> Game {
  var game = with_glasses_on(sills)
  game.tracker = Tracker.new(start, random.new(seed))
  game
}

// The morning, the working day, a pause, the survey, the bells, the help and the question before
// quitting.
fn daytime_screens(game: Game) -> List<Screen> {
  var player = Player.of(App.of(1, game)), screens = List<Screen>()
  for keys in ["", " ", " ", "\t", "r", "z?", " \tq"] {
    player.press(keys)
    screens.push(player.screen())
  }

  screens
}

test "two giants who make the same tremors look the same on every daytime screen" {
  // Their first steps are mirror images in the line through the two glasses.
  var west = with_giant_at(Cell { x: 2, y: 6 }, [:bakery, :smithy], 1)
  var east = with_giant_at(Cell { x: 18, y: 6 }, [:bakery, :smithy], 1)
  for _ in 0..11 {
    west.run(250ms)
    east.run(250ms)
    expect daytime_screens(west) == daytime_screens(east)
  }

  expect west.trail == [Cell { x: 3, y: 7 }] and east.trail == [Cell { x: 19, y: 7 }]
  expect west.tracker.report.tremors.size == 2
}

test "by day the giant shows only through the hay, the carts and the false alarms" {
  var here = with_giant_at(Cell { x: 8, y: 6 }, [], 1)
  var there = with_giant_at(Cell { x: 19, y: 12 }, [], 2)
  for _ in 0..2 {
    while not here.is_evening() {
      (there.hay, there.carts, there.false_alarms) = (here.hay, here.carts, here.false_alarms)
      if here.today.ticks % 109 == 0 { expect daytime_screens(here) == daytime_screens(there) }
      here.tick()
      there.tick()
    }

    // Both mornings have to draw the same sunny sills, whatever the mowers drew before them.
    there.rng = here.rng
    expect here.footprints() != there.footprints()
    here.sleep()
    there.sleep()
  }
}

test "by day a bell that he hears looks the same as one that he doesn't" {
  var near = with_giant_at(Cell { x: 8, y: 6 }, [], 1)
  var far = with_giant_at(Cell { x: 1, y: 1 }, [], 1)
  near.go_and_ring(:smithy)
  far.go_and_ring(:smithy)
  expect near.rings[0].was_heard and not far.rings[0].was_heard
  for _ in 0..10 {
    far.false_alarms = near.false_alarms
    expect daytime_screens(near) == daytime_screens(far)
    near.run(1s)
    far.run(1s)
  }
}

data Order { errand: Errand, then_ticks: u8 }
type Orders = List<Order> where it.size <= 25

test "whatever is ordered, the giant stays in the zone, and each load is on a cart" (
  seed: Int,
  orders: Orders,
) {
  set_time_limit(120s)
  var game = Game.new(seed)
  for sill in [Sill.bakery, :chapel, :inn] { game.order(:fill(sill)) }
  for order in orders {
    game.order(order.errand) catch _ {}
    for _ in 0..2 * Int(order.then_ticks) {
      if game.is_over() { return }
      if game.is_evening() { game.sleep() }
      game.tick()
      if game.trail.last() is some(foot) { expect game.tracker.report.warning.zone.has(foot) }
      expect game.hay.loaded.all(farm => game.farms().has(farm))
    }
  }
}

test "with no glasses the carts stay where they are, and no hay comes in" {
  game_start = with_glasses_on([])
  var game = copy game_start
  game.run(20s)
  expect game.carts.map(cart => cart.cell) == game_start.carts.map(cart => cart.cell)
  expect game.hay.in_barn == 0 and game.false_alarms > 10
}

test "glasses far apart raise fewer false alarms than two close together, and bring in more hay" {
  var wide = with_glasses_on([:elm, :gorse, :juniper]), close = with_glasses_on([:bakery, :chapel])
  wide.run(40s)
  close.run(40s)
  expect wide.false_alarms < close.false_alarms and wide.hay.in_barn > close.hay.in_barn
}

test "stopping a cart isn't a false alarm if the giant really is beside it" {
  game = with_glasses_on([])
  expect game.count_false_alarms(game.carts[0].cell) == 1
}

test "a glass lasts a minute in the shade, and half that in the sun" {
  var game = Game.new(1)
  sunny = game.today.sunny_sills[0]
  shady = Sill.all.filter(sill => not game.is_sunny(sill))[0]
  for sill in [sunny, shady] { _ = game.glasses.fill(sill) }
  game.run(30s)
  expect game.glasses.water_at(sunny) == 0 and game.glasses.water_at(shady) == glasses.full / 2
}

test "each morning brings a farm, and some bring a glass, until Sunday evening" {
  var game = Game.new(1), mornings = List<(Int, Int)>(), sunny = List<Int>()
  loop {
    mornings.push((game.carts.size, game.glasses.owned))
    sunny.push(Sill.all.count(sill => game.is_sunny(sill)))
    expect game.trail.is_empty() and game.tally().since(game.today.tally_at_dawn) == Tally {}
    game.today.ticks = week.ticks_per_day - 40
    game.run(2s)
    expect game.is_evening()
    if game.is_over() { break }
    game.sleep()
  }

  expect mornings == [(2, 3), (3, 3), (4, 4), (5, 4), (6, 4), (7, 5), (8, 5)]
  expect sunny == [2, 2, 2, 3, 3, 3, 4]
}

// Each sill is as far as it can be from the barn and the sills before it.
fn spread_out(game: Game) -> List<Sill> {
  var chosen = List<Sill>()
  for _ in 0..game.glasses.owned {
    rivals: List<Cell> = if chosen.is_empty() {
      [valley.barn]
    } else {
      chosen.map(sill => sill.cell)
    }

    farthest = Sill.all
      .filter(sill => game.is_built(sill))
      .max_by(sill => rivals.map(cell => cell.squared_distance_to(sill.cell)).min() else 0)
    chosen.push(farthest else panic("there are houses"))
  }

  chosen
}

fn in_the_village(game: Game) -> List<Sill> { copy Sill.all[..min(game.glasses.owned, 4)] }

// Plays a week, moving the glasses each morning and keeping them more than half full.
fn play_week(seed: Int, choose_sills: fn(Game) -> List<Sill>) -> Tally {
  var game = Game.new(seed)
  loop {
    sills = choose_sills(game)
    for sill in Sill.all.filter(sill => not sills.has(sill)) {
      game.order(:fetch(sill)) catch _ {}
    }

    while not game.is_evening() {
      for sill in sills.filter(sill => (game.glasses.water_at(sill) else 0) < glasses.full / 2) {
        game.order(:fill(sill)) catch _ {}
      }

      game.run(1s)
    }

    if game.is_over() { return game.tally() }
    game.sleep()
  }
}

test "it takes spreading the glasses out to fill the barn" {
  set_time_limit(120s)
  spread = play_week(1, spread_out)
  huddled = play_week(1, in_the_village)
  expect huddled.delivered < week.winter_needs <= spread.delivered
  expect spread.false_alarms < huddled.false_alarms * 2 / 3
}

// These counts were recorded from the game. They guard the week that a seed stands for: one more
// random choice, or the same ones in another order, would change them.
test "a week with no ring ends with its seed's recorded counts" {
  set_time_limit(120s)
  expect play_week(2, spread_out)
    == Tally { delivered: 345, flattened: 29, spilled: 0, surprises: 2, false_alarms: 151 }
  expect play_week(5, spread_out)
    == Tally { delivered: 325, flattened: 44, spilled: 0, surprises: 0, false_alarms: 194 }
}

test "a day lasts a minute, and a third of its sills are sunny" (seed: Int) {
  var game = Game.new(seed)
  sunny = Sill.all.filter(sill => game.is_sunny(sill))
  expect sunny.size == 2 and sunny.all(sill => game.is_built(sill))
  game.run(59950ms)
  expect not game.is_evening()
  game.run(50ms)
  expect game.is_evening()
}

test "each field gains a stack every 4 seconds, until it has six" {
  var game = with_giant_at(Cell { x: 14, y: 18 }, [], 1)
  for stacks in [3, 4, 5, 6] {
    game.run(3950ms)
    expect game.hay.flattened == 0 and game.hay.raised == 2 * stacks
    expect game.farms().all(farm => farm.field().count(plot => game.hay.stacks.has(plot)) == stacks)
    game.run(50ms)
    expect game.hay.raised == 2 * min(stacks + 1, 6)
  }

  expect game.hay.raised == 12 + game.hay.flattened
}

test "a footstep flattens only the stack under it, which is still counted once it's replaced" {
  start = Cell { x: 10, y: 10 }
  var game = with_giant_at(start, [], 1)
  for cell in start.touching() { game.hay.raise(cell) }
  game.run(1400ms)
  foot = game.trail[0]
  expect start.touching().filter(cell => not game.hay.stacks.has(cell)) == [foot]
  game.hay.raise(foot)
  expect game.tally().flattened == 1
}

test "a cart beside a footstep is counted once, spills any load and stops for 2.5 seconds" {
  var game = Game.new(1)
  cart = game.carts[0]
  loads = each(0, 1)
  game.hay.raise(cart.cell)
  if loads == 1 { game.hay.load(cart.farm, cart.cell) }

  // Wherever he steps from the cart's own cell, he's beside it.
  game.tracker = Tracker.new(cart.cell, random.new(1))
  game.run(1400ms)
  expect game.tally().surprises == 1
    and game.tally().spilled == loads
    and game.hay.loaded.is_empty()

  game.tracker = Tracker.new(valley.well, random.new(1))
  game.run(2500ms)
  expect game.carts[0].activity is :frightened and game.tally().surprises == 1
  game.run(250ms)
  expect game.carts[0].activity is not :frightened
}

test "with no glasses, each footstep far from the farms is a false alarm for every cart" {
  var game = with_giant_at(Cell { x: 14, y: 18 }, [], 1)
  game.run(1400ms)
  expect game.trail.size == 1 and game.tally().false_alarms == 0
  game.run(1s)
  expect game.trail.size == 1 and game.tally().false_alarms == 2
}

test "the player takes a step every 150 ms" {
  var game = Game.new(1)

  // It takes two steps to get there, and a third turn to pour.
  game.order(:fill(:smithy))
  game.run(400ms)
  expect game.glasses.water_at(:smithy) is none
  game.run(50ms)
  expect game.glasses.water_at(:smithy) == glasses.full
}

// Orders a ring, and runs until the tick on which it's rung.
fn Game.go_and_ring(edit self, house: Sill) {
  @order(:ring(house))
  while not @carrier.errands.is_empty() { @tick() }
}

fn Game.run_until_evening(edit self) {
  while not @is_evening() { @tick() }
}

test "a day allows two rings at different houses, and unused ones don't carry over" {
  var game = Game.new(5)
  game.run_until_evening()
  game.sleep()
  expect game.rings_left() == 2
  game.go_and_ring(:smithy)
  expect game.rings_left() == 1
  expect game.order(:ring(:smithy)) fails :already_rung
  game.order(:ring(:inn))
  expect game.order(:ring(:bakery)) fails :no_rings_left
  game.run(20s)
  expect game.rings.map(ring => ring.house) == [:smithy, :inn]
  expect game.order(:ring(:bakery)) fails :no_rings_left
}

test "what counts is where he is when the bell is rung, and not when it's ordered" {
  (near, far) = (Cell { x: 16, y: 9 }, Cell { x: 16, y: 8 })
  (when_ordered, when_rung) = each((near, far), (far, near))
  var game = with_giant_at(when_ordered, [], 1)
  game.order(:ring(:hazel))
  while game.carrier.cell.steps_to(Sill.hazel.cell) > 1 { game.tick() }
  expect game.rings.is_empty()
  game.tracker = Tracker.new(when_rung, random.new(1))
  game.run(150ms)
  expect game.rings.map(ring => ring.was_heard) == [when_rung == near]
}

test "on his way to a bell he keeps his pace, shakes glasses, flattens hay and surprises carts" {
  var game = Game.new(1)
  game.order(:ring(:hazel))
  while game.carrier.cell.steps_to(Sill.hazel.cell) > 1 { game.tick() }
  game.tracker = Tracker.new(Cell { x: 16, y: 9 }, random.new(1))
  for plot in Farm.hazel.field() { game.hay.raise(plot) }
  game.trail.clear()

  // One glass is too few to get Hazel's cart out of his way.
  var last_step = 0
  for steps in 0..21 {
    _ = game.glasses.fill(:inn)
    while game.trail.size == steps { game.tick() }
    expect 1400 <= game.tracker.now - last_step <= 2000
    last_step = game.tracker.now
    expect not game.hay.stacks.has(game.trail[steps])
    game.run(1s)
    expect game.tracker.report.tremors.count(tremor => tremor.time >= last_step - 70) == 1
  }

  expect game.trail[..9] == valley.all_cells.filter(cell => cell.y == 9 and 17 <= cell.x <= 25)
  expect game.trail[9..].all(foot => foot.steps_to(Sill.hazel.cell) == 1)
  expect game.tally().flattened == 3 and game.tally().surprises > 0
}

test "a bell is forgotten overnight, and a ring that's left on the list counts for the next day" {
  var game = Game.new(5)
  game.run(57600ms)
  game.tracker = Tracker.new(Cell { x: 10, y: 12 }, random.new(1))
  game.go_and_ring(:smithy)
  for errand in [Errand.fill(:juniper), :ring(:kestrel)] { game.order(errand) }
  game.run_until_evening()
  expect game.tracker.now - game.rings[0].rung_at == 2000
  expect panel_view.draw_evening(game).text().lines()[15..].join("").trim_end()
    == "d Smithy          heard"

  game.sleep()
  expect game.carrier.errands == [:ring(:kestrel)] and game.rings_left() == 1
  game.order(:ring(:smithy))
  for _ in 0..2 { game.drop_last_errand() }

  // He'd have more than ten steps left to dance.
  game.run(10s)
  expect game.trail.any(foot => foot.steps_to(Sill.smithy.cell) > 1)
}

test "a bell blurs its glass to the day's last tick, and not in the morning" {
  // His first footstep reaches the Smithy on the 29th tick.
  (ticks_left, error) = each((29, 210), (28, 70))
  var game = with_giant_at(Cell { x: 10, y: 11 }, [:smithy], 1)
  game.today.ticks = week.ticks_per_day - ticks_left
  game.go_and_ring(:smithy)
  game.run_until_evening()
  game.sleep()
  game.tick()
  expect game.tracker.report.tremors.map(tremor => Int(tremor.error)) == [error]
}

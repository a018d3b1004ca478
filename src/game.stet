// One game, and what happens on each tick of its clock.
import random { Rng }
import ./area { Area }
import ./carrier { Carrier, Errand, Refusal }
import ./carts { Cart }
import ./farms { Farm }
import ./glasses { Glasses }
import ./hay { Hay }
import ./tracking { Tracker }
import ./valley { Cell, Sill }
import ./warning { Warning }

const first_glasses = 3
const first_farms = 2
const first_stacks = 3
const ticks_per_stack = 120
const ticks_per_cart_turn = 4
const ticks_per_carrier_turn = 3

pub type Game {
  rng: Rng,
  ticks: Size = 0,
  // The farms that are yet to be cleared, in the order that they will be.
  wild_farms: List<Farm>,
  // One for each farm that has been cleared.
  pub readonly carts: List<Cart> = [],
  pub readonly hay: Hay = Hay.new(),
  pub readonly tracker: Tracker,
  pub readonly surprises: Size = 0,
  pub readonly false_alarms: Size = 0,
  pub readonly carrier: Carrier = Carrier.new(),
  pub readonly glasses: Glasses = Glasses.new(first_glasses),
}

// The same seed and the same keys at the same ticks give the same game.
pub fn Game.new(seed: Int) -> Game {
  var rng = random.stream(seed, 0)
  start = Cell { x: rng.below(valley.width), y: rng.below(2) * (valley.height - 1) }
  wild_farms = rng.sample(Farm.all, Farm.all.size)
  var game = Game { rng, wild_farms, tracker: Tracker.new(start, random.stream(seed, 1)) }
  for _ in 0..first_farms { game.clear_farm() }
  game
}

fn Game.clear_farm(edit self) {
  farm = @wild_farms.remove(0)
  @carts.push(Cart.new(farm))
  for _ in 0..first_stacks { @raise_stack(farm) }
}

pub fn Game.farms(self) -> List<Farm> { @carts.map(cart => cart.farm) }

// Whether there's a house at this sill yet.
pub fn Game.is_built(self, sill: Sill) -> Bool { @wild_farms.all(farm => farm.sill != sill) }

pub fn Game.order(edit self, errand: Errand) {
  if not @is_built(errand.sill()) { fail Refusal.not_built }
  @carrier.order(errand, @glasses)
}

pub fn Game.drop_last_errand(edit self) { @carrier.drop_last_errand() }

fn Game.raise_stack(edit self, farm: Farm) {
  bare = farm.field().filter(plot => not @hay.stacks.has(plot))
  if @rng.choice(bare) is some(plot) { @hay.raise(plot) }
}

pub fn Game.tick(edit self) {
  @ticks += 1
  for sill in Sill.all { @glasses.evaporate(sill, 1) }
  if @ticks % ticks_per_stack == 0 {
    for farm in @farms() { @raise_stack(farm) }
  }

  if @ticks % ticks_per_carrier_turn == 0 { @carrier.take_turn(edit @glasses) }
  @follow_giant()
  if @ticks % ticks_per_cart_turn == 0 {
    for edit cart in @carts { cart.take_turn(@tracker.report.warning, edit @hay) }
  }
}

fn Game.follow_giant(edit self) {
  // A cart outside the clerk's patch and its margin is never surprised.
  claim @carts.size == (old @carts).size
  claim every at, cart in old @carts {
    if not (old @tracker).report.warning.zone.has(cart.cell) { @carts[at] == cart }
  }

  match @tracker.tick(@glasses, @hay.stacks.keys()) {
    :quiet => {}
    :reported(foot) => @false_alarms += @count_false_alarms(foot)
    :landed(foot) => {
      @hay.flatten(foot)
      for edit cart in @carts {
        if cart.feel_footstep(foot, edit @hay) { @surprises += 1 }
      }
    }
  }
}

// A false alarm is a cart that the clerk stops, and wouldn't have stopped if the patch had been
// just the cell where the foot landed.
fn Game.count_false_alarms(self, foot: Cell) -> Size {
  needed = Warning.around(Area.of(cell => cell == foot))
  @carts.count(cart => {
    cart.is_stopped_by(@tracker.report.warning, @hay) and not cart.is_stopped_by(needed, @hay)
  })
}

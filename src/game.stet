// One game, and what happens on each tick of its clock.
import random { Rng }
import ./area { Area }
import ./bells { Ring }
import ./carrier { Carrier, Choice, Errand, Refusal }
import ./carts { Cart }
import ./farms { Farm }
import ./glasses { Glasses }
import ./hay { Hay }
import ./tracking { Tracker }
import ./valley { Cell, Sill }
import ./warning { Warning }
import ./week { Day, Tally }

const first_stacks = 3
const ticks_per_stack = 80
const ticks_per_cart_turn = 5
const ticks_per_carrier_turn = 3

// The water that a glass loses in a tick.
const drying_in_shade = 1
const drying_in_sun = 2

// What starts afresh each morning.
pub data Today {
  day: Day,
  ticks: Size = 0,
  sunny_sills: List<Sill> = [],
  tally_at_dawn: Tally = Tally {},
}

pub type Game {
  rng: Rng,
  // The farms that are yet to be cleared, in the order that they will be.
  wild_farms: List<Farm>,
  pub readonly today: Today = Today { day: :monday },
  // One for each farm that has been cleared, oldest first.
  pub readonly carts: List<Cart> = [],
  pub readonly hay: Hay = Hay.new(),
  pub readonly carrier: Carrier = Carrier.new(),
  pub readonly glasses: Glasses = Glasses.new(0),
  pub readonly tracker: Tracker,
  // Where the giant has stepped today. It's private so that no screen can show it by day.
  trail: List<Cell> = [],
  // The bells that were rung today. They're private too, since each says whether he heard it.
  rings: List<Ring> = [],
  surprises: Size = 0,
  false_alarms: Size = 0,
}
  // Carts move, and the clerk hears of tremors, only on a tick. So its claims cover the whole game.
  claim every pub method except [tick] {
    (old @carts).is_prefix_of(@carts) and @surprises == old @surprises
  }
  claim every pub method except [tick, sleep] { @tracker == old @tracker and @rings == old @rings }
  // The count of hay is never started afresh, and only a morning's gift changes that of the
  // glasses.
  claim every method { @hay.continues(old @hay) }
  claim every method except [sleep, begin_day] { @glasses.owned == (old @glasses).owned }
  // No day has more than two rings, or two at one house, even once the errands are done. The limit
  // is spelled out on purpose, so that a slip in `bells.rings_per_day` fails the proof.
  claim @rings.size + @carrier.errands.count(errand => errand is :ring(_)) <= 2
  claim every house: Sill { @rings_at(house) <= 1 }

// Today's rings at this house, whether they've been rung or are still on the list.
spec fn Game.rings_at(self, house: Sill) -> Int {
  @rings.count(ring => ring.house == house)
    + @carrier.errands.count(errand => errand == :ring(house))
}

// The same seed and the same keys at the same ticks give the same game.
pub fn Game.new(seed: Int) -> Game {
  var rng = random.stream(seed, 0)
  start = Cell { x: rng.below(valley.width), y: rng.below(2) * (valley.height - 1) }
  wild_farms = rng.sample(Farm.all, Farm.all.size)
  var game = Game { rng, wild_farms, tracker: Tracker.new(start, random.stream(seed, 1)) }
  game.begin_day(:monday)
  game
}

fn Game.begin_day(edit self, day: Day) {
  for _ in 0..day.new_farms { @clear_farm() }
  @glasses.receive(day.new_glasses)
  built = Sill.all.filter(sill => @is_built(sill))
  sunny_sills = @rng.sample(built, built.size / 3)
  @today = Today { day, sunny_sills, tally_at_dawn: @tally() }
  @trail.clear()
  @rings.clear()
}

pub fn Game.is_evening(self) -> Bool { @today.ticks >= week.ticks_per_day }

pub fn Game.is_over(self) -> Bool { @is_evening() and @today.day.next() is none }

// The giant's footprints, oldest first, which the fog hides until evening.
pub fn Game.footprints(self) -> List<Cell> {
  claim if @today.ticks < week.ticks_per_day { result.is_empty() } else { result == @trail }

  if @is_evening() { @trail } else { [] }
}

// Today's rings. The village learns only in the evening whether he heard them.
pub fn Game.rings_revealed(self) -> List<Ring> {
  claim if @today.ticks < week.ticks_per_day { result.is_empty() } else { result == @rings }

  if @is_evening() { @rings } else { [] }
}

// Nothing moves or dries overnight, but the giant forgets any bell.
pub fn Game.sleep(edit self) {
  require @is_evening()

  claim @glasses.owned == (old @glasses).owned + @today.day.new_glasses
  claim every sill: Sill { @glasses.water_at(sill) == (old @glasses).water_at(sill) }
  claim @carrier == old @carrier and @tracker.has_slept(old @tracker) and @rings.is_empty()

  @tracker.sleep()
  @begin_day(@today.day.next() else panic("there's no morning after the last day"))
}

// The counts for the whole week so far.
pub fn Game.tally(self) -> Tally {
  Tally {
    delivered: @hay.in_barn,
    flattened: @hay.flattened,
    spilled: @hay.spilled,
    surprises: @surprises,
    false_alarms: @false_alarms,
  }
}

fn Game.clear_farm(edit self) {
  farm = @wild_farms.remove(0)
  @carts.push(Cart.new(farm))
  for _ in 0..first_stacks { @raise_stack(farm) }
}

pub fn Game.farms(self) -> List<Farm> { @carts.map(cart => cart.farm) }

// Whether there's a house at this sill yet.
pub fn Game.is_built(self, sill: Sill) -> Bool { @wild_farms.all(farm => farm.sill != sill) }

// How many more rings can be ordered today.
pub fn Game.rings_left(self) -> Int {
  claim result + @rings.size + @carrier.errands.count(errand => errand is :ring(_)) == 2

  bells.rings_per_day - @rings.size - @carrier.planned_rings()
}

pub fn Game.order(edit self, errand: Errand) {
  // A ring is refused only for one of these three reasons.
  claim if errand is :ring(house) {
    succeeds
      == (@is_built(house) and (old self).rings_left() > 0 and (old self).rings_at(house) == 0)
  }

  claim @carrier.errands == (old @carrier).errands + if succeeds { [errand] } else { [] }

  if not @is_built(errand.sill()) { fail Refusal.not_built }
  if errand is :ring(house) {
    if @rings_left() == 0 { fail Refusal.no_rings_left }
    if @rings.any(ring => ring.house == house) { fail Refusal.already_rung }
  }

  @carrier.order(errand, @glasses)
}

pub fn Game.drop_last_errand(edit self) { @carrier.drop_last_errand() }

pub fn Game.put_errand_first(edit self, choice: Choice) {
  spec before = old @carrier.errands
  spec place = match choice {
    :last => Size.of(before.size - 1)
    :last_copy_of(errand) => before.find_last_where(other => other == errand)
  }

  // The chosen errand moves, and the others keep their order. It's refused only if there's no such
  // errand, it's already first, or some errand would then have no glass.
  claim match place {
    none => fails
    some(at) => {
      reordered = [before[at]] + before[..at] + before[at + 1..]
      succeeds == (at > 0 and carrier.has_glass_for_each(reordered, @glasses))
        and (fails or @carrier.errands == reordered)
    }
  }

  claim if fails { @carrier.errands == before }

  // No errand is added or dropped, and nothing changes but their order.
  claim every errand: Errand {
    @carrier.errands.count(other => other == errand) == before.count(other => other == errand)
  }

  claim @carrier.cell == old @carrier.cell and @carrier.jug == old @carrier.jug
  claim identical(self, Game { ..old self, carrier: @carrier })

  @carrier.put_errand_first(choice, @glasses)
}

pub fn Game.is_sunny(self, sill: Sill) -> Bool { @today.sunny_sills.has(sill) }

// A ripple is hidden from evening until the next day starts, since the clock stops then, and would
// leave it frozen on the glass.
pub fn Game.shows_ripple(self, sill: Sill) -> Bool {
  @today.ticks > 0 and not @is_evening() and @tracker.is_rippling(sill)
}

pub fn Game.is_sounding(self, house: Sill) -> Bool {
  not @is_evening() and bells.is_sounding(house, @tracker.now, @rings)
}

fn Game.raise_stack(edit self, farm: Farm) {
  bare = farm.field().filter(plot => not @hay.stacks.has(plot))
  if @rng.choice(bare) is some(plot) { @hay.raise(plot) }
}

spec fn Game.carts_at_risk(self) -> Int {
  @carts.count(cart => @tracker.report.warning.zone.has(cart.cell))
}

pub fn Game.tick(edit self) {
  require not @is_evening()

  // The clerk hears from the glasses as they stand on this tick, and from nothing else.
  claim @tracker.listened_to(@glasses, @rings, old @tracker)

  // Every bell that's rung is recorded, and nothing else draws the giant or lets him go.
  claim (old @rings).is_prefix_of(@rings) and @rings.size <= (old @rings).size + 1
  claim @tracker.answered(@rings.get((old @rings).size), old @tracker)

  // A bell is rung only as the first errand, from beside its house.
  claim @rings_left() == (old self).rings_left()
  claim if @rings.get((old @rings).size) is some(ring) {
    (old @carrier).errands.first() == :ring(ring.house)
      and @carrier.cell.steps_to(ring.house.cell) <= 1
  }

  // No cart drives into the patch or the margin of the clerk's latest report.
  claim @carts.size == (old @carts).size
  claim every at, cart in old @carts {
    @tracker.report.warning.is_heeded_by(cart.cell, @carts[at].cell)
  }

  // On the carts' turn, none inside them goes on working or waiting there.
  claim if @today.ticks % ticks_per_cart_turn == 0 {
    every at, cart in old @carts {
      if @tracker.report.warning.zone.has(cart.cell) {
        @carts[at].activity is :fleeing | :frightened
      }
    }
  }

  // A cart that was outside them isn't surprised, and doesn't count as a surprise or a spill.
  claim every at, cart in old @carts {
    if not (old @tracker).report.warning.zone.has(cart.cell) and cart.activity is not :frightened {
      @carts[at].activity is not :frightened
    }
  }

  claim @surprises - old @surprises <= (old self).carts_at_risk()
  claim @hay.spilled - old @hay.spilled <= @surprises - old @surprises

  @today.ticks += 1
  for sill in Sill.all {
    @glasses.evaporate(sill, if @is_sunny(sill) { drying_in_sun } else { drying_in_shade })
  }

  if @today.ticks % ticks_per_stack == 0 {
    for farm in @farms() { @raise_stack(farm) }
  }

  if @today.ticks % ticks_per_carrier_turn == 0 { @run_errands() }
  @follow_giant()
  if @today.ticks % ticks_per_cart_turn == 0 {
    for edit cart in @carts { cart.take_turn(@tracker.report.warning, edit @hay) }
  }
}

fn Game.run_errands(edit self) {
  if @carrier.take_turn(edit @glasses) is some(:ring(house)) {
    was_heard = @tracker.ring_bell(house)
    @rings.push(Ring { house, rung_at: @tracker.now, was_heard })
  }
}

fn Game.follow_giant(edit self) {
  claim @tracker.answered(none, old @tracker)
  claim @tracker.listened_to(@glasses, @rings, old @tracker)
  claim @surprises - old @surprises <= (old self).carts_at_risk()
  claim @hay.spilled - old @hay.spilled <= @surprises - old @surprises

  // A cart outside the clerk's patch and its margin is never surprised.
  claim @carts.size == (old @carts).size
  claim every at, cart in old @carts {
    if not (old @tracker).report.warning.zone.has(cart.cell) { @carts[at] == cart }
  }

  match @tracker.tick(@glasses, @hay.stacks.keys(), @rings) {
    :quiet => {}
    :reported(foot) => @false_alarms += @count_false_alarms(foot)
    :landed(foot) => {
      @trail.push(foot)
      @hay.flatten(foot)
      for edit cart in @carts {
        if cart.feel_footstep(foot, edit @hay) { @surprises += 1 }
      }
    }
  }
}

// A false alarm is a cart that the clerk stops, and wouldn't have stopped if the patch had been
// just the cell where the foot landed.
fn Game.count_false_alarms(self, foot: Cell) -> Size {
  needed = Warning.around(Area.of(cell => cell == foot))
  @carts.count(cart => {
    cart.is_stopped_by(@tracker.report.warning, @hay) and not cart.is_stopped_by(needed, @hay)
  })
}

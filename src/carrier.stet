// The player, who walks from sill to sill with a jug, doing errands in the order they were given.
import ./glasses { Glasses }
import ./routes
import ./valley { Cell, Sill }

// How many glasses the jug fills between visits to the well.
pub const jug_size = 3

pub type Errand = fill(Sill) | fetch(Sill) | ring(Sill)

pub fn Errand.sill(self) -> Sill {
  match self {
    :fill(sill) | :fetch(sill) | :ring(sill) => sill
  }
}

// Returns false if it can't be done with these glasses.
fn Errand.apply(self, edit glasses: Glasses) -> Bool {
  match self {
    :fill(sill) => glasses.fill(sill)
    :fetch(sill) => glasses.fetch(sill)
    :ring(_) => true
  }
}

// Whether each errand in turn would find a glass to set, refill or fetch.
pub spec fn has_glass_for_each(errands: [Errand], glasses: Glasses) -> Bool {
  if errands.is_empty() { return true }
  var after = glasses
  match errands[0] {
    :fill(sill) => {
      if glasses.water_at(sill) is none and glasses.in_hand == 0 { return false }
      _ = after.fill(sill)
    }
    :fetch(sill) => {
      if glasses.water_at(sill) is none { return false }
      _ = after.fetch(sill)
    }
    :ring(_) => {}
  }

  has_glass_for_each(errands[1..], after)
}

pub type Refusal =
  | not_built
  | already_planned
  | none_in_hand
  | nothing_to_fetch
  | no_rings_left
  | already_rung

// Which errand to put first. The same errand may be on the list more than once.
pub type Choice = last | last_copy_of(Errand)

// Why an errand can't go first. `no_glass_for` has the errand that would then be impossible.
pub type Obstacle = too_few_errands | not_listed | already_first | no_glass_for(Errand)

pub type Carrier {
  pub readonly cell: Cell = Cell { x: valley.well.x, y: valley.well.y + 1 },
  pub readonly jug: Size = jug_size,
  pub readonly errands: List<Errand> = [],
}

pub fn Carrier.new() -> Carrier { Carrier {} }

// Where the glasses will stand once all the errands are done.
pub fn Carrier.planned(self, glasses: Glasses) -> Glasses {
  var planned = glasses
  for errand in @errands { _ = errand.apply(edit planned) }
  planned
}

// Whether this errand would repeat one on the list. A fill or a fetch does so if it's the last
// thing that's planned for that glass.
fn Carrier.is_planned(self, errand: Errand) -> Bool {
  if errand is :ring(_) { return @errands.has(errand) }
  @errands.last_where(other => other is not :ring(_) and other.sill() == errand.sill()) == errand
}

pub fn Carrier.planned_rings(self) -> Int { @errands.count(errand => errand is :ring(_)) }

// Adds an errand. One that would turn out to be impossible is refused now, to save the walk.
pub fn Carrier.order(edit self, errand: Errand, glasses: Glasses) {
  if @is_planned(errand) { fail Refusal.already_planned }

  var planned = @planned(glasses)
  if not errand.apply(edit planned) {
    fail if errand is :fill(_) { Refusal.none_in_hand } else { Refusal.nothing_to_fetch }
  }

  @errands.push(errand)
}

// Only the last errand can be dropped, since a later one may need the glass that another fetches.
pub fn Carrier.drop_last_errand(edit self) { _ = @errands.pop() }

// Where the chosen errand is on the list. Fails unless there's another ahead of it.
fn Carrier.place_to_move(self, choice: Choice) -> Size {
  match choice {
    :last => {
      if @errands.size < 2 { fail Obstacle.too_few_errands }
      @errands.size - 1
    }
    :last_copy_of(errand) => {
      place = @errands.find_last_where(other => other == errand) else fail Obstacle.not_listed
      if place == 0 { fail Obstacle.already_first }
      place
    }
  }
}

// Also fails if the new order would leave some errand without its glass.
pub fn Carrier.put_errand_first(edit self, choice: Choice, glasses: Glasses) {
  place = @place_to_move(choice)
  reordered = [@errands[place]] + @errands[..place] + @errands[place + 1..]
  var planned = glasses
  for at, errand in reordered {
    invariant has_glass_for_each(reordered[at..], planned) == has_glass_for_each(reordered, glasses)

    if not errand.apply(edit planned) { fail Obstacle.no_glass_for(errand) }
  }

  @errands = reordered
}

// Does the next errand if its sill is in reach, or else takes a step. With an empty jug, or nothing
// to do, the carrier goes to the well. Returns the errand that was done, if any.
pub fn Carrier.take_turn(edit self, edit glasses: Glasses) -> Errand? {
  claim glasses.owned == (old glasses).owned

  if @cell.steps_to(valley.well) == 1 { @jug = jug_size }
  errand = @next_errand() else {
    @walk_toward(valley.well)
    return none
  }

  if @cell.steps_to(errand.sill().cell) > 1 {
    @walk_toward(errand.sill().cell)
    return none
  }

  if not errand.apply(edit glasses) { panic("errands are checked as the list is made") }
  if errand is :fill(_) { @jug -= 1 }
  @errands.remove(0)
}

// The first errand, unless it has to wait for water.
fn Carrier.next_errand(self) -> Errand? {
  errand = try @errands.first()
  if errand is :fill(_) and @jug == 0 { none } else { errand }
}

fn Carrier.walk_toward(edit self, building: Cell) {
  doorsteps = building.touching()
  @cell = routes.first_move(@cell, doorsteps, (_, _) => true) else panic("no meadow is cut off")
}

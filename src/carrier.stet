// The player, who walks from sill to sill with a jug, doing errands in the order they were given.
import ./glasses { Glasses }
import ./routes
import ./valley { Cell, Sill }

// How many glasses the jug fills between visits to the well.
pub const jug_size = 3

pub type Errand = fill(Sill) | fetch(Sill)

pub fn Errand.sill(self) -> Sill {
  match self {
    :fill(sill) | :fetch(sill) => sill
  }
}

// Returns false if it can't be done with these glasses.
fn Errand.apply(self, edit glasses: Glasses) -> Bool {
  match self {
    :fill(sill) => glasses.fill(sill)
    :fetch(sill) => glasses.fetch(sill)
  }
}

pub type Refusal = not_built | already_planned | none_in_hand | nothing_to_fetch

pub type Carrier {
  pub readonly cell: Cell = Cell { x: valley.well.x, y: valley.well.y + 1 },
  pub readonly jug: Size = jug_size,
  pub readonly errands: List<Errand> = [],
}

pub fn Carrier.new() -> Carrier { Carrier {} }

// Where the glasses will stand once all the errands are done.
pub fn Carrier.planned(self, glasses: Glasses) -> Glasses {
  var planned = glasses
  for errand in @errands { _ = errand.apply(edit planned) }
  planned
}

// Adds an errand. One that would turn out to be impossible is refused now, to save the walk.
pub fn Carrier.order(edit self, errand: Errand, glasses: Glasses) {
  if @errands.last_where(other => other.sill() == errand.sill()) == errand {
    fail Refusal.already_planned
  }

  var planned = @planned(glasses)
  if not errand.apply(edit planned) {
    fail if errand is :fill(_) { Refusal.none_in_hand } else { Refusal.nothing_to_fetch }
  }

  @errands.push(errand)
}

// Only the last errand can be dropped, since a later one may need the glass that another fetches.
pub fn Carrier.drop_last_errand(edit self) { _ = @errands.pop() }

// Does the next errand if its sill is in reach, or else takes a step. With an empty jug, or nothing
// to do, the carrier goes to the well.
pub fn Carrier.take_turn(edit self, edit glasses: Glasses) {
  claim glasses.owned == (old glasses).owned

  if @cell.steps_to(valley.well) == 1 { @jug = jug_size }
  errand = @errands.first() else return @walk_toward(valley.well)
  if errand is :fill(_) and @jug == 0 { return @walk_toward(valley.well) }
  if @cell.steps_to(errand.sill().cell) > 1 { return @walk_toward(errand.sill().cell) }

  if not errand.apply(edit glasses) { panic("an errand is checked when it's ordered") }
  if errand is :fill(_) { @jug -= 1 }
  _ = @errands.remove(0)
}

fn Carrier.walk_toward(edit self, building: Cell) {
  doorsteps = building.touching()
  @cell = routes.first_move(@cell, doorsteps, (_, _) => true) else panic("no meadow is cut off")
}

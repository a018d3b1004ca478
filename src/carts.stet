// Each farm's cart, which hauls hay to the barn when the clerk's warning lets it.
import ./farms { Farm }
import ./hay { Hay }
import ./routes
import ./valley { Cell }
import ./warning { Warning, scare_reach }

// How many turns it takes to calm the horse after a surprise.
const fright_turns = 10

pub type Activity = working | waiting | fleeing | frightened

pub data Move { to: Cell, activity: Activity }

// A cart in the warning's zone makes for the nearest clear cell, by a way that never leads from the
// margin into the patch. Any other drives toward its goals by clear cells only, or waits if there's
// no such way.
pub fn choose_move(from: Cell, goals: [Cell], warning: Warning) -> Move {
  claim result.to.steps_to(from) <= 1

  // No cart drives into the patch or its margin.
  claim if warning.patch.has(result.to) { warning.patch.has(from) }
  claim if warning.zone.has(result.to) { warning.zone.has(from) }

  // No cart goes on working inside them.
  claim (result.activity is :fleeing) == warning.zone.has(from)

  if warning.zone.has(from) {
    clear_cells = valley.all_cells.filter(cell => warning.risk(cell) is :clear)
    escape = routes.first_move(from, clear_cells, (at, to) => {
      warning.patch.has(at) or not warning.patch.has(to)
    })

    return Move { to: escape else from, activity: :fleeing }
  }

  match routes.first_move(from, goals, (_, to) => not warning.zone.has(to)) {
    some(to) => Move { to, activity: :working }
    none => Move { to: from, activity: :waiting }
  }
}

pub type Cart {
  pub readonly farm: Farm,
  pub readonly cell: Cell,
  pub readonly activity: Activity = :waiting,
  fright_left: Size = 0,
}
  claim if @fright_left > 0 { @activity is :frightened }

pub fn Cart.new(farm: Farm) -> Cart { Cart { farm, cell: farm.corner } }

// An empty cart with no stack to fetch goes to its field, to be ready for the next.
fn Cart.goals(self, hay: Hay) -> List<Cell> {
  if hay.loaded.has(@farm) { return valley.barn.touching() }
  stacks = @farm.field().filter(plot => hay.stacks.has(plot))
  if stacks.is_empty() { @farm.field() } else { stacks }
}

pub fn Cart.take_turn(edit self, warning: Warning, edit hay: Hay) {
  claim if warning.patch.has(@cell) { warning.patch.has(old @cell) }
  claim if warning.zone.has(@cell) { warning.zone.has(old @cell) }
  claim if warning.zone.has(old @cell) { @activity is :fleeing | :frightened }
  claim if @activity is :frightened { old @activity is :frightened }

  // Driving loses no hay, and a load is delivered only at the barn's door.
  claim hay.spilled == (old hay).spilled and hay.flattened == (old hay).flattened
  claim hay.raised == (old hay).raised and hay.continues(old hay)
  claim if hay.in_barn != (old hay).in_barn { @cell.steps_to(valley.barn) == 1 }

  if @fright_left > 0 {
    @fright_left -= 1
    return
  }

  move = choose_move(@cell, @goals(hay), warning)
  (@cell, @activity) = (move.to, move.activity)
  if @activity is not :working { return }
  if @cell.steps_to(valley.barn) == 1 { hay.unload(@farm) }
  if @farm.field().has(@cell) { hay.load(@farm, @cell) }
}

// Whether `warning` keeps this cart from its work.
pub fn Cart.is_stopped_by(self, warning: Warning, hay: Hay) -> Bool {
  choose_move(@cell, @goals(hay), warning).activity is not :working
}

// A cart that's surprised spills its load, and can't move for a while. Returns whether it was.
pub fn Cart.feel_footstep(edit self, foot: Cell, edit hay: Hay) -> Bool {
  if foot.steps_to(@cell) > scare_reach or @fright_left > 0 { return false }
  (@activity, @fright_left) = (:frightened, fright_turns)
  hay.spill(@farm)
  true
}

type Round { carrier: Carrier = Carrier.new(), glasses: Glasses }

fn Round.order(edit self, errand: Errand) { @carrier.order(errand, @glasses) }

// Returns how many turns it took.
fn Round.finish(edit self) -> Int {
  var turns = 0
  while not @carrier.errands.is_empty() {
    _ = @carrier.take_turn(edit @glasses)
    turns += 1
  }

  turns
}

test "a glass is set only when the carrier has walked there" {
  var round = Round { glasses: Glasses.new(1) }
  round.order(:fill(:juniper))
  expect round.glasses.water_at(:juniper) is none
  expect round.finish() == 4
  expect round.glasses.water_at(:juniper) is not none and round.carrier.jug == 2
}

test "an errand is judged by where the glasses will be by then" {
  var round = Round { glasses: Glasses.new(1) }
  expect round.order(:fetch(:inn)) fails :nothing_to_fetch
  round.order(:fill(:inn))
  expect round.order(:fill(:inn)) fails :already_planned
  expect round.order(:fill(:elm)) fails :none_in_hand
  round.order(:fetch(:inn))
  round.order(:fill(:elm))
  _ = round.finish()
  expect Sill.all.filter(sill => round.glasses.water_at(sill) is not none) == [:elm]
}

test "a fourth glass takes a trip to the well" {
  var round = Round { glasses: Glasses.new(4) }
  for sill in [Sill.larch, :elm, :fern, :gorse] { round.order(:fill(sill)) }
  _ = round.finish()
  expect round.glasses.in_hand == 0 and round.carrier.jug == 2
}

test "with nothing to do, the carrier goes back and fills the jug" {
  var round = Round { glasses: Glasses.new(1) }
  round.order(:fill(:elm))
  _ = round.finish()
  for _ in 0..25 { _ = round.carrier.take_turn(edit round.glasses) }
  expect round.carrier.cell.steps_to(valley.well) == 1 and round.carrier.jug == 3
}

test "a ring needs no water and no glass" {
  var round = Round { glasses: Glasses.new(3) }
  for sill in [Sill.larch, :elm, :fern] { round.order(:fill(sill)) }
  round.order(:ring(:gorse))
  _ = round.finish()
  expect round.carrier.cell.steps_to(Sill.gorse.cell) == 1 and round.carrier.jug == 0
  expect round.glasses.water_at(:gorse) is none
}

test "a ring at a house doesn't hide that its glass is already seen to" {
  var round = Round { glasses: Glasses.new(1) }
  round.order(:fill(:inn))
  round.order(:ring(:inn))
  expect round.order(:fill(:inn)) fails :already_planned
  round.order(:fetch(:inn))
  expect round.order(:ring(:inn)) fails :already_planned
}

type Action = order(Errand) | drop_last | walk(u8)
type Actions = List<Action> where it.size <= 20

test "whatever is ordered or dropped on the way, the glasses end up as planned" (actions: Actions) {
  var round = Round { glasses: Glasses.new(2) }
  for action in actions {
    match action {
      :order(errand) => round.order(errand) catch _ {}
      :drop_last => round.carrier.drop_last_errand()
      :walk(turns) => for _ in 0..turns % 30 { _ = round.carrier.take_turn(edit round.glasses) }
    }
  }

  planned = round.carrier.planned(round.glasses)
  _ = round.finish()
  expect round.glasses == planned
}

test "the jug fills three glasses, and is filled only at the well" {
  var round = Round { glasses: Glasses.new(4) }, levels: List<Int> = [3]
  for sill in [Sill.larch, :elm, :fern, :gorse] { round.order(:fill(sill)) }
  while not round.carrier.errands.is_empty() {
    (jug, cell) = (round.carrier.jug, round.carrier.cell)
    _ = round.carrier.take_turn(edit round.glasses)
    if round.carrier.jug > jug { expect cell.steps_to(valley.well) == 1 }
    if round.carrier.jug != jug { levels.push(round.carrier.jug) }
  }

  expect levels == [3, 2, 1, 0, 3, 2]
}

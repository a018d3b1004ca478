type Round { carrier: Carrier = Carrier.new(), glasses: Glasses }

fn Round.order(edit self, errand: Errand) { @carrier.order(errand, @glasses) }

fn Round.put_last_first(edit self) { @carrier.put_errand_first(:last, @glasses) }

// Returns how many turns it took.
fn Round.finish(edit self) -> Int {
  var turns = 0
  while not @carrier.errands.is_empty() {
    _ = @carrier.take_turn(edit @glasses)
    turns += 1
  }

  turns
}

test "a glass is set only when the carrier has walked there" {
  var round = Round { glasses: Glasses.new(1) }
  round.order(:fill(:juniper))
  expect round.glasses.water_at(:juniper) is none
  expect round.finish() == 4
  expect round.glasses.water_at(:juniper) is not none and round.carrier.jug == 2
}

test "an errand is judged by where the glasses will be by then" {
  var round = Round { glasses: Glasses.new(1) }
  expect round.order(:fetch(:inn)) fails :nothing_to_fetch
  round.order(:fill(:inn))
  expect round.order(:fill(:inn)) fails :already_planned
  expect round.order(:fill(:elm)) fails :none_in_hand
  round.order(:fetch(:inn))
  round.order(:fill(:elm))
  _ = round.finish()
  expect Sill.all.filter(sill => round.glasses.water_at(sill) is not none) == [:elm]
}

test "a fourth glass takes a trip to the well" {
  var round = Round { glasses: Glasses.new(4) }
  for sill in [Sill.larch, :elm, :fern, :gorse] { round.order(:fill(sill)) }
  _ = round.finish()
  expect round.glasses.in_hand == 0 and round.carrier.jug == 2
}

test "with nothing to do, the carrier goes back and fills the jug" {
  var round = Round { glasses: Glasses.new(1) }
  round.order(:fill(:elm))
  _ = round.finish()
  for _ in 0..25 { _ = round.carrier.take_turn(edit round.glasses) }
  expect round.carrier.cell.steps_to(valley.well) == 1 and round.carrier.jug == 3
}

test "a ring needs no water and no glass" {
  var round = Round { glasses: Glasses.new(3) }
  for sill in [Sill.larch, :elm, :fern] { round.order(:fill(sill)) }
  round.order(:ring(:gorse))
  _ = round.finish()
  expect round.carrier.cell.steps_to(Sill.gorse.cell) == 1 and round.carrier.jug == 0
  expect round.glasses.water_at(:gorse) is none
}

test "a ring at a house doesn't hide that its glass is already seen to" {
  var round = Round { glasses: Glasses.new(1) }
  round.order(:fill(:inn))
  round.order(:ring(:inn))
  expect round.order(:fill(:inn)) fails :already_planned
  round.order(:fetch(:inn))
  expect round.order(:ring(:inn)) fails :already_planned
}

// A round with a glass on the Inn's sill, and these errands on the list.
fn round_with(errands: [Errand], in_hand: Size) -> Round {
  var round = Round { glasses: Glasses.new(in_hand + 1) }
  _ = round.glasses.fill(:inn)
  for errand in errands { round.order(errand) }
  round
}

test "the last errand goes first, whatever its kind, and the others keep their order" {
  urgent = each(Errand.fill(:fern), :fetch(:inn), :ring(:fern))
  var round = round_with([:fill(:elm), :ring(:inn), :fetch(:elm), urgent], in_hand: 2)
  round.put_last_first()
  expect round.carrier.errands == [urgent, :fill(:elm), :ring(:inn), :fetch(:elm)]
}

test "an errand can't go first if it, or one that it passes, would then have no glass" {
  cases: List<(List<Errand>, Size, Errand)> = [
    // The glass that it needs is yet to be fetched, or to be set.
    ([:fetch(:inn), :fill(:elm)], 0, :fill(:elm)),
    ([:fill(:elm), :fetch(:elm)], 1, :fetch(:elm)),
    // It would take the glass that an earlier errand needs.
    ([:fill(:elm), :fetch(:inn), :fill(:fern)], 1, :fill(:elm)),
    ([:fetch(:inn), :fill(:inn), :fetch(:inn)], 1, :fetch(:inn)),
  ]

  (errands, in_hand, impossible) = each(cases)
  var round = round_with(errands, in_hand)
  expect round.put_last_first() fails Obstacle.no_glass_for(impossible)
  expect round.carrier.errands == errands
}

test "a fill may pass a fetch at its own house, and isn't merged with the fill that it meets" {
  var round = round_with([:fill(:inn), :fetch(:inn), :fill(:inn)], in_hand: 0)
  round.put_last_first()
  expect round.carrier.errands == [:fill(:inn), :fill(:inn), :fetch(:inn)]
  _ = round.finish()
  expect round.glasses.in_hand == 1 and round.carrier.jug == 1
}

test "the carrier turns at the next step, whether bound for another house or for the well" {
  var round = round_with([:fill(:larch), :fill(:kestrel), :fill(:juniper), :fill(:inn)], in_hand: 3)
  (errands_left, jug) = each((4, 3), (1, 0))
  while round.carrier.errands.size > errands_left {
    _ = round.carrier.take_turn(edit round.glasses)
  }

  _ = round.carrier.take_turn(edit round.glasses)
  round.order(:ring(:ivy))
  round.put_last_first()

  var direct = copy round
  direct.carrier.errands = [:ring(:ivy)]
  while not direct.carrier.errands.is_empty() {
    expect round.carrier.take_turn(edit round.glasses)
      == direct.carrier.take_turn(edit direct.glasses)
    expect round.carrier.cell == direct.carrier.cell
  }

  expect round.carrier.errands.size == errands_left and round.carrier.jug == jug
}

test "a fill that's put first still waits for water" {
  var round = round_with([:fill(:larch), :fill(:elm), :fill(:fern)], in_hand: 3)
  _ = round.finish()
  for errand in [Errand.ring(:gorse), :fill(:fern)] { round.order(errand) }
  round.put_last_first()
  while round.carrier.jug == 0 { expect round.carrier.take_turn(edit round.glasses) is none }
  expect round.carrier.cell.steps_to(valley.well) <= 2 and round.carrier.errands[0] == :fill(:fern)
}

type Action = order(Errand) | drop_last | put_last_first | walk(u8)
type Actions = List<Action> where it.size <= 20

test "whatever is ordered or dropped on the way, the glasses end up as planned" (actions: Actions) {
  var round = Round { glasses: Glasses.new(2) }
  for action in actions {
    match action {
      :order(errand) => round.order(errand) catch _ {}
      :drop_last => round.carrier.drop_last_errand()
      :put_last_first => round.put_last_first() catch _ {}
      :walk(turns) => for _ in 0..turns % 30 { _ = round.carrier.take_turn(edit round.glasses) }
    }
  }

  planned = round.carrier.planned(round.glasses)
  _ = round.finish()
  expect round.glasses == planned
}

// Whether there's a glass for each errand in turn, if only the Inn has one on its sill at first.
fn can_be_done(errands: [Errand], in_hand: Int) -> Bool {
  var with_glass = Set.of([Sill.inn])
  for errand in errands {
    if errand is :fetch(sill) {
      if not with_glass.has(sill) { return false }
      with_glass.retain(other => other != sill)
    }

    if errand is :fill(sill) { with_glass.add(sill) }
    if with_glass.size > in_hand + 1 { return false }
  }

  true
}

test "of all short lists, just those that can be done in the new order are reordered" {
  choices: List<Errand> = [
    :fill(:inn),
    :fill(:elm),
    :fill(:fern),
    :fetch(:inn),
    :fetch(:elm),
    :fetch(:fern),
    :ring(:inn),
  ]

  in_hand = each(0..=2)
  var rounds: List<Round> = [round_with([], in_hand)]
  for _ in 0..5 {
    rounds = rounds.flat_map(shorter => choices.filter_map(errand => {
      var round = shorter
      round.order(errand) catch _ { return none }
      round
    }))

    for before in rounds {
      var round = copy before, wanted = copy before.carrier.errands
      wanted.insert(0, wanted.pop() else panic("it has an errand"))
      round.put_last_first() catch _ {}
      expect round.carrier.errands
        == if can_be_done(wanted, in_hand) { wanted } else { before.carrier.errands }
    }
  }
}

test "the jug fills three glasses, and is filled only at the well" {
  var round = Round { glasses: Glasses.new(4) }, levels: List<Int> = [3]
  for sill in [Sill.larch, :elm, :fern, :gorse] { round.order(:fill(sill)) }
  while not round.carrier.errands.is_empty() {
    (jug, cell) = (round.carrier.jug, round.carrier.cell)
    _ = round.carrier.take_turn(edit round.glasses)
    if round.carrier.jug > jug { expect cell.steps_to(valley.well) == 1 }
    if round.carrier.jug != jug { levels.push(round.carrier.jug) }
  }

  expect levels == [3, 2, 1, 0, 3, 2]
}

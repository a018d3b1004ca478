import ./glasses as all_glasses
import ./fixtures { glasses_on }

// Runs until the clerk's next report, and returns where the foot landed.
fn Tracker.follow_step(edit self, glasses: Glasses, rings: [Ring] = []) -> Cell {
  loop {
    if @tick(glasses, [], rings) is :reported(foot) { return foot }
  }
}

test "each wet glass trembles once, and the step is in the patch" (
  seed: u32,
  start: Cell,
  sills: List<Sill>,
) {
  var tracker = Tracker.new(start, random.new(seed))
  for _ in 0..3 {
    step = tracker.follow_step(glasses_on(sills))
    expect tracker.report.warning.patch.has(step)
    expect tracker.report.tremors.size == Set.of(sills).size
    expect sills.all(sill => tracker.report.tremors.any(tremor => tremor.place == sill.cell))
  }
}

test "a near glass trembles before a far one" {
  glasses = glasses_on([:elm, :ivy])
  var tracker = Tracker.new(Cell { x: 22, y: 14 }, random.new(1))
  while not tracker.is_rippling(:ivy) { _ = tracker.tick(glasses, [], []) }
  expect not tracker.is_rippling(:elm) and tracker.report.tremors.is_empty()
  _ = tracker.follow_step(glasses)
  expect tracker.is_rippling(:elm) and not tracker.is_rippling(:ivy)
}

test "a dry glass says nothing, and a low one owns up to a larger error" {
  var glasses = glasses_on([:elm, :ivy, :inn])
  glasses.evaporate(:elm, all_glasses.full)
  glasses.evaporate(:ivy, all_glasses.full - 1)
  var tracker = Tracker.new(Cell { x: 14, y: 10 }, random.new(1))
  _ = tracker.follow_step(glasses)
  expect tracker.report.tremors.map(tremor => (tremor.place, tremor.error))
    == [(Sill.inn.cell, 70), (Sill.ivy.cell, 140)]
}

test "the patch grows back to the whole valley when the glasses are gone" {
  var tracker = Tracker.new(Cell { x: 14, y: 8 }, random.new(1))
  _ = tracker.follow_step(glasses_on([:elm, :gorse, :juniper]))
  expect tracker.report.warning.patch.size() < 25
  _ = tracker.follow_step(glasses_on([]))
  expect tracker.report.warning.patch.size() == 532
}

test "a glass that's set down after the shaking has passed misses that step" {
  var tracker = Tracker.new(Cell { x: 22, y: 14 }, random.new(1))
  while not tracker.is_rippling(:inn) { _ = tracker.tick(glasses_on([:inn, :elm]), [], []) }
  _ = tracker.follow_step(glasses_on([:inn, :elm, :ivy]))
  expect tracker.report.tremors.map(tremor => tremor.place) == [Sill.inn.cell, Sill.elm.cell]
}

test "the recorded times wander over the whole stated error" {
  (dried, error) = each((0, 70), (1000, 140))
  var glasses = glasses_on([:elm])
  glasses.evaporate(:elm, dried)
  var tracker = Tracker.new(Cell { x: 14, y: 8 }, random.new(1)), slips = List<Int>()
  while slips.size < 100 {
    :landed(cell) = tracker.tick(glasses, [], []) else continue
    arrival = tracker.now + travel_time(cell, Sill.elm.cell)
    _ = tracker.follow_step(glasses)
    slips.push(tracker.report.tremors[0].time - arrival)
  }

  expect slips.all(slip => slip.abs() <= error)
  expect slips.any(slip => slip < 10 - error) and slips.any(slip => slip > error - 10)
}

test "a glass that's fetched or dries up before the shaking gets there misses that step" {
  var glasses = glasses_on([:inn, :elm, :fern])
  var tracker = Tracker.new(Cell { x: 22, y: 14 }, random.new(1))
  while not tracker.is_rippling(:inn) { _ = tracker.tick(glasses, [], []) }
  if each(true, false) {
    _ = glasses.fetch(:fern)
  } else {
    glasses.evaporate(:fern, all_glasses.full)
  }

  _ = tracker.follow_step(glasses)
  expect tracker.report.tremors.map(tremor => tremor.place) == [Sill.inn.cell, Sill.elm.cell]
}

test "the giant steps every 1.4 to 2 seconds, however long the clerk takes" {
  glasses = glasses_on(Sill.all)
  var tracker = Tracker.new(Cell { x: 0, y: 0 }, random.new(1)), pauses = List<Int>(), last = 0
  while pauses.size < 100 {
    if tracker.tick(glasses, [], []) is :landed(_) {
      pauses.push(tracker.now - last)
      last = tracker.now
    }
  }

  expect pauses.min() == 1400 and pauses.max() == 2000
}

test "a glass ripples until 400 ms after its recorded time" (seed: u32) {
  glasses = glasses_on([:inn])
  var tracker = Tracker.new(Cell { x: 14, y: 8 }, random.new(seed))
  _ = tracker.follow_step(glasses)
  recorded = tracker.report.tremors[0].time
  while tracker.is_rippling(:inn) { _ = tracker.tick(glasses, [], []) }
  expect 400 <= tracker.now - recorded < 400 + tick_millis
}

fn rung(house: Sill, rung_at: Millis) -> List<Ring> { [Ring { house, rung_at, was_heard: false }] }

test "a bell triples the error of its own glass only, and a dry glass still says nothing" {
  (dried, errors): (all_glasses.Water, List<Int>) =
    each((0, [210, 70]), (800, [420, 70]), (1200, [70]))
  var glasses = glasses_on([:juniper, :elm])
  glasses.evaporate(:juniper, dried)
  var tracker = Tracker.new(Cell { x: 14, y: 14 }, random.new(1))
  _ = tracker.follow_step(glasses, rung(:juniper, 0))
  expect tracker.report.tremors.map(tremor => Int(tremor.error)) == errors
}

test "a bell blurs the tremors that arrive in its 8 seconds, whenever the foot landed" {
  (age, error) = each((-1, 70), (0, 210), (7999, 210), (8000, 70), (9000, 70))
  glasses = glasses_on([:juniper])
  var tracker = Tracker.new(Cell { x: 2, y: 4 }, random.new(1))
  while tracker.tick(glasses, [], []) is :quiet {}
  arrival = tracker.now + travel_time(tracker.giant.cell, Sill.juniper.cell)
  _ = tracker.follow_step(glasses, rung(:juniper, arrival - age))
  expect tracker.report.tremors[0].error == error
}

test "under a bell the times wander over the whole error, yet each ripples and finds the step" {
  (dried, error) = each((0, 210), (1000, 420))
  var glasses = glasses_on([:elm, :inn])
  glasses.evaporate(:elm, dried)
  var slips = List<Int>()
  for seed in 0..200 {
    var tracker = Tracker.new(Cell { x: 20, y: 10 }, random.new(seed))
    step = tracker.follow_step(glasses, rung(:elm, 0))
    expect tracker.report.warning.patch.has(step) and tracker.is_rippling(:elm)
    slips.push(tracker.report.tremors[1].time - 1400 - travel_time(step, Sill.elm.cell))
  }

  expect slips.all(slip => slip.abs() <= error)
  expect slips.any(slip => slip < 20 - error) and slips.any(slip => slip > error - 20)
}

// Follows each footstep from the giant, through the ground and the glasses, to the clerk. This is
// where the truth is turned into tremor times, which are all that the clerk is handed.
import random { Rng }
import ./clerk { Report }
import ./giant { Giant }
import ./glasses { Glasses }
import ./tremors { Millis, Tremor, explains, travel_time }
import ./valley { Cell, Sill }
import ./warning { scare_reach }

pub const tick_millis = 50

// He keeps no steady pace, so there's no guessing when a foot landed.
const shortest_pause = 1400
const longest_pause = 2000

// A footstep whose shaking hasn't reached every glass yet.
data Shaking { started: Millis, recorded: List<Tremor> }

// The cell is where the foot really was, which only the giant's own effects and the score may use.
pub type Event = quiet | landed(Cell) | reported(Cell)

pub type Tracker {
  giant: Giant,
  rng: Rng,
  next_step_at: Millis,
  shaking: Shaking?,
  pub readonly now: Millis,
  pub readonly report: Report,
}
  claim if @shaking is some(shaking) { explains(@giant.cell, shaking.started, shaking.recorded) }
  // Once a footstep has been timed, the giant is in the patch.
  claim if @shaking is none { @report.warning.patch.has(@giant.cell) }

pub fn Tracker.new(start: Cell, take rng: Rng) -> Tracker {
  prove explains(start, 0, [])
  Tracker {
    giant: Giant.new(start),
    rng,
    next_step_at: shortest_pause,
    shaking: none,
    now: 0,
    report: Report.new([]),
  }
}

pub fn Tracker.tick(edit self, glasses: Glasses, haunts: [Cell]) -> Event {
  // Wherever a foot lands, the clerk has already warned of every cell where it would be a surprise.
  claim if result is :landed(foot) {
    every cell: Cell {
      if foot.steps_to(cell) <= scare_reach { (old self).report.warning.zone.has(cell) }
    }
  }

  @now += tick_millis
  if edit @shaking is some(shaking) {
    is_spreading = shaking.spread(@giant.cell, @now, glasses, edit @rng)
    if is_spreading { return :quiet }
    @report = Report.new(shaking.recorded)
    @shaking = none
    return :reported(@giant.cell)
  }

  if @now < @next_step_at { return :quiet }
  @giant.step(haunts, edit @rng)
  @shaking = Shaking { started: @now, recorded: [] }
  @next_step_at = @now + @rng.between(shortest_pause, longest_pause)
  :landed(@giant.cell)
}

// Records each wet glass that the shaking reached in the tick before `now`. Returns whether it has
// others still to reach.
fn Shaking.spread(edit self, origin: Cell, now: Millis, glasses: Glasses, edit rng: Rng) -> Bool {
  proved require explains(origin, @started, @recorded)
  claim explains(origin, @started, @recorded)

  var is_spreading = false
  for sill in Sill.all {
    error = glasses.error_at(sill) else continue
    arrival = @started + travel_time(origin, sill.cell)
    if arrival >= now {
      is_spreading = true
    } else if arrival >= now - tick_millis {
      @recorded.push(Tremor { place: sill.cell, time: arrival + rng.between(-error, error), error })
    }
  }

  is_spreading
}

// Whether the water on this sill is still rippling from the last shaking to reach it.
pub fn Tracker.is_trembling(self, sill: Sill) -> Bool {
  is_fresh_tremor_at(sill, @now, @report.tremors)
    or (@shaking is some(shaking) and is_fresh_tremor_at(sill, @now, shaking.recorded))
}

const ripple_millis = 400

fn is_fresh_tremor_at(sill: Sill, now: Millis, recorded: [Tremor]) -> Bool {
  recorded.any(tremor => tremor.place == sill.cell and now - tremor.time < ripple_millis)
}

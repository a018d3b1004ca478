// Follows each footstep from the giant, through the ground and the glasses, to the clerk. This is
// where the truth is turned into tremor times, which are all that the clerk is handed.
import random { Rng }
import ./bells { Ring }
import ./clerk { Report }
import ./giant { Giant, Lure }
import ./glasses { Glasses }
import ./tremors { Millis, Tremor, explains, travel_time }
import ./valley { Cell, Sill }
import ./warning { scare_reach }

pub const tick_millis = 50

// He keeps no steady pace, so there's no guessing when a foot landed.
const shortest_pause = 1400
const longest_pause = 2000

// A footstep whose shaking hasn't reached every glass yet.
data Shaking { started: Millis, recorded: List<Tremor> }

// The cell is where the foot really was, which only the giant's own effects and the score may use.
pub type Event = quiet | landed(Cell) | reported(Cell)

pub type Tracker {
  giant: Giant,
  rng: Rng,
  next_step_at: Millis,
  shaking: Shaking?,
  pub readonly now: Millis,
  pub readonly report: Report,
}
  claim if @shaking is some(shaking) { explains(@giant.cell, shaking.started, shaking.recorded) }
  // Once a footstep has been timed, the giant is in the patch.
  claim if @shaking is none { @report.warning.patch.has(@giant.cell) }
  // Until then he's in the margin at worst.
  claim @report.warning.zone.has(@giant.cell)
  // Only the sills that the shaking has passed have a tremor, so none can get a second.
  claim if @shaking is some(shaking) {
    every tremor in shaking.recorded {
      shaking.started + travel_time(@giant.cell, tremor.place) < @now
    }
  }
  claim if @shaking is some(shaking) { has_no_sill_twice(shaking.recorded) }
  // The clerk never hears from a sill twice for one footstep.
  claim has_no_sill_twice(@report.tremors)

spec fn count_at(sill: Sill, recorded: [Tremor]) -> Int {
  recorded.count(tremor => tremor.place == sill.cell)
}

spec fn has_no_sill_twice(recorded: [Tremor]) -> Bool {
  every sill: Sill { count_at(sill, recorded) <= 1 }
}

spec fn is_wet(sill: Sill, glasses: Glasses) -> Bool {
  glasses.water_at(sill) is some(level) and level > 0
}

// Whether a wet glass stands where this shaking arrives in the tick before `now`.
spec fn Shaking.shakes(self, sill: Sill, origin: Cell, now: Int, glasses: Glasses) -> Bool {
  is_wet(sill, glasses) and now - tick_millis <= @started + travel_time(origin, sill.cell) < now
}

spec fn Shaking.has_further_to_go(self, origin: Cell, now: Int, glasses: Glasses) -> Bool {
  any sill: Sill {
    is_wet(sill, glasses) and @started + travel_time(origin, sill.cell) >= now
  }
}

// Whether `after` is this shaking's tremors, and then one for each glass that it shakes, with that
// glass's place, its error as any bell makes it, and a time within that error, and nothing else.
spec fn Shaking.leads_to(
  self,
  after: [Tremor],
  origin: Cell,
  now: Int,
  glasses: Glasses,
  rings: [Ring],
) -> Bool {
  @recorded.is_prefix_of(after)
    and (every tremor in after[@recorded.size..] {
      any sill: Sill {
        arrival = @started + travel_time(origin, sill.cell)
        @shakes(sill, origin, now, glasses)
          and tremor.place == sill.cell
          and glasses.error_at(sill) is some(usual)
          and tremor.error == usual * bells.error_factor(sill, arrival, rings)
          and (tremor.time - arrival).abs() <= tremor.error
      }
    })
    and every sill: Sill {
      count_at(sill, after)
        == count_at(sill, @recorded) + if @shakes(sill, origin, now, glasses) { 1 } else { 0 }
    }
}

// All that one tick may do to the tremors, on their way from these glasses to the clerk.
pub spec fn Tracker.listened_to(self, glasses: Glasses, rings: [Ring], before: Tracker) -> Bool {
  // A footstep starts with no tremors, and between footsteps the report stands.
  earlier = before.shaking else {
    return @report == before.report
      and if @shaking is some(new) { new.started == @now and new.recorded.is_empty() }
  }

  // The clerk gets them all, as soon as there's no wet glass left to reach.
  origin = before.giant.cell
  @giant.cell == origin
    and if earlier.has_further_to_go(origin, @now, glasses) {
      @report == before.report
        and @shaking is some(later)
        and later.started == earlier.started
        and earlier.leads_to(later.recorded, origin, @now, glasses, rings)
    } else {
      @shaking is none and earlier.leads_to(@report.tremors, origin, @now, glasses, rings)
    }
}

// Whether the giant has either stood still or taken one step, with `lure` as what draws him.
spec fn Tracker.followed(self, lure: Lure?, before: Tracker) -> Bool {
  if before.shaking is none and @shaking is not none {
    @giant.stepped(before.giant.cell, lure)
  } else {
    @giant.cell == before.giant.cell and @giant.lure == lure
  }
}

// All that one tick may do to the giant, if `rung` is the bell that was rung as it began. That bell
// draws him exactly when he's within its earshot.
pub spec fn Tracker.answered(self, rung: Ring?, before: Tracker) -> Bool {
  ring = rung else return @followed(before.giant.lure, before)
  lure: Lure? = if ring.was_heard {
    Lure { house: ring.house, dance_left: 12 }
  } else {
    before.giant.lure
  }

  ring.rung_at == before.now
    and ring.was_heard == bells.is_in_earshot(before.giant.cell, ring.house)
    and @followed(lure, before)
}

pub fn Tracker.new(start: Cell, take rng: Rng) -> Tracker {
  prove explains(start, 0, [])
  Tracker {
    giant: Giant.new(start),
    rng,
    next_step_at: shortest_pause,
    shaking: none,
    now: 0,
    report: Report.new([]),
  }
}

// Returns whether the giant hears it, which the screen mustn't show until evening.
pub fn Tracker.ring_bell(edit self, house: Sill) -> Bool {
  // Once the latest footstep has been timed, the clerk's advice is never wrong.
  claim if @shaking is none {
    clerk.advise(@report.warning.patch, house) != if result { :too_far } else { :sure }
  }

  @giant.hear_bell(house)
}

// Whether the giant has forgotten any bell, and all else is as it was.
pub spec fn Tracker.has_slept(self, before: Tracker) -> Bool {
  @giant.forgot_bell(before.giant)
    and @rng == before.rng
    and @next_step_at == before.next_step_at
    and @shaking == before.shaking
    and @now == before.now
    and @report == before.report
}

pub fn Tracker.sleep(edit self) { @giant.forget_bell() }

pub fn Tracker.tick(edit self, glasses: Glasses, haunts: [Cell], rings: [Ring]) -> Event {
  claim @now == old @now + tick_millis
  claim @listened_to(glasses, rings, old self)
  claim @answered(none, old self)

  // The giant moves only with a footstep, and every footstep is announced and then timed.
  claim match result {
    :quiet => @giant.cell == old @giant.cell and (@shaking is none) == (old @shaking is none)
    :landed(foot) => foot == @giant.cell and old @shaking is none and @shaking is not none
    :reported(foot) => foot == @giant.cell and old @shaking is not none and @shaking is none
  }

  // Wherever a foot lands, the clerk has already warned of every cell where it would be a surprise.
  claim if result is :landed(foot) {
    every cell: Cell {
      if foot.steps_to(cell) <= scare_reach { (old self).report.warning.zone.has(cell) }
    }
  }

  @now += tick_millis
  if edit @shaking is some(shaking) {
    is_spreading = shaking.spread(@giant.cell, @now, glasses, rings, edit @rng)
    if is_spreading { return :quiet }
    @report = Report.new(shaking.recorded)
    @shaking = none
    return :reported(@giant.cell)
  }

  if @now < @next_step_at { return :quiet }
  @giant.step(haunts, edit @rng)
  @shaking = Shaking { started: @now, recorded: [] }
  @next_step_at = @now + @rng.between(shortest_pause, longest_pause)
  :landed(@giant.cell)
}

// Records each wet glass that the shaking reached in the tick before `now`. Returns whether it has
// others still to reach.
fn Shaking.spread(
  edit self,
  origin: Cell,
  now: Millis,
  glasses: Glasses,
  rings: [Ring],
  edit rng: Rng,
) -> Bool {
  proved require explains(origin, @started, @recorded)
  claim explains(origin, @started, @recorded)
  claim @started == old @started
  claim (old self).leads_to(@recorded, origin, now, glasses, rings)
  claim result == @has_further_to_go(origin, now, glasses)

  var is_spreading = false
  for at, sill in Sill.all {
    invariant every other: Sill {
      count_at(other, @recorded)
        == count_at(other, old @recorded)
          + if Int(other) < at and @shakes(other, origin, now, glasses) { 1 } else { 0 }
    }

    usual = glasses.error_at(sill) else continue
    arrival = @started + travel_time(origin, sill.cell)
    if arrival >= now {
      is_spreading = true
    } else if arrival >= now - tick_millis {
      error = bells.timing_error(usual, sill, arrival, rings)
      @recorded.push(Tremor { place: sill.cell, time: arrival + rng.between(-error, error), error })
    }
  }

  is_spreading
}

// Whether the water on this sill is still rippling from the last shaking to reach it.
pub fn Tracker.is_rippling(self, sill: Sill) -> Bool {
  is_fresh_tremor_at(sill, @now, @report.tremors)
    or (@shaking is some(shaking) and is_fresh_tremor_at(sill, @now, shaking.recorded))
}

const ripple_millis = 400

// A ripple is timed from the recorded tremor. Under a bell that can be so early that the ripple
// would be over before the shaking came, so it's made long enough to be seen.
fn ripple_length(tremor: Tremor) -> Millis { max(ripple_millis, tremor.error + 2 * tick_millis) }

fn is_fresh_tremor_at(sill: Sill, now: Millis, recorded: [Tremor]) -> Bool {
  recorded.any(tremor => tremor.place == sill.cell and now - tremor.time < ripple_length(tremor))
}

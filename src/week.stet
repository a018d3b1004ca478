// The haymaking week, in which the village clears a farm each morning.

pub const ticks_per_day = 1200

pub table Day | title: Str  | new_farms: Size | new_glasses: Size {
  monday      | "Monday"    | 2               | 3
  tuesday     | "Tuesday"   | 1               | 0
  wednesday   | "Wednesday" | 1               | 1
  thursday    | "Thursday"  | 1               | 0
  friday      | "Friday"    | 1               | 0
  saturday    | "Saturday"  | 1               | 1
  sunday      | "Sunday"    | 1               | 0
}

pub fn Day.next(self) -> Day? { Day.all.get(Int(self) + 1) }

pub data Tally {
  delivered: Int = 0,
  flattened: Int = 0,
  spilled: Int = 0,
  surprises: Int = 0,
  false_alarms: Int = 0,
}

pub fn Tally.since(self, before: Tally) -> Tally {
  Tally {
    delivered: @delivered - before.delivered,
    flattened: @flattened - before.flattened,
    spilled: @spilled - before.spilled,
    surprises: @surprises - before.surprises,
    false_alarms: @false_alarms - before.false_alarms,
  }
}

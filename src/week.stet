// The haymaking week, in which the village clears a farm each morning.

pub const ticks_per_day = 1200

pub table Day | title: Str  | new_farms: Size | new_glasses: Size {
  monday      | "Monday"    | 2               | 3
  tuesday     | "Tuesday"   | 1               | 0
  wednesday   | "Wednesday" | 1               | 1
  thursday    | "Thursday"  | 1               | 0
  friday      | "Friday"    | 1               | 0
  saturday    | "Saturday"  | 1               | 1
  sunday      | "Sunday"    | 1               | 0
}

pub fn Day.next(self) -> Day? { Day.all.get(Int(self) + 1) }

// The loads that the village needs in the barn by Sunday night.
pub const winter_needs = 340

pub fn verdict(delivered: Int) -> Str {
  if delivered >= winter_needs + 40 {
    "The barn doors won't shut! The giant is invited to the harvest supper."
  } else if delivered >= winter_needs {
    "There's hay for the whole winter. The village drinks your health, in water."
  } else if delivered >= winter_needs - 80 {
    "Not quite enough. The cows will be grumbling by February."
  } else {
    "A thin winter lies ahead. The clerk suggests spreading the glasses out."
  }
}

pub data Tally {
  delivered: Int = 0,
  flattened: Int = 0,
  spilled: Int = 0,
  surprises: Int = 0,
  false_alarms: Int = 0,
}

pub fn Tally.since(self, before: Tally) -> Tally {
  Tally {
    delivered: @delivered - before.delivered,
    flattened: @flattened - before.flattened,
    spilled: @spilled - before.spilled,
    surprises: @surprises - before.surprises,
    false_alarms: @false_alarms - before.false_alarms,
  }
}

test "the verdict turns on the last load" {
  expect verdict(339).starts_with("Not quite") and verdict(340).starts_with("There's hay")
  expect verdict(259).starts_with("A thin") and verdict(260).starts_with("Not quite")
  expect verdict(379).starts_with("There's hay") and verdict(380).starts_with("The barn doors")
}

test "a day's tally is what has been added since dawn" {
  dawn = Tally { delivered: 1, flattened: 2, spilled: 3, surprises: 4, false_alarms: 5 }
  dusk = Tally { delivered: 10, flattened: 20, spilled: 30, surprises: 40, false_alarms: 50 }
  expect dusk.since(dawn)
    == Tally { delivered: 9, flattened: 18, spilled: 27, surprises: 36, false_alarms: 45 }
}

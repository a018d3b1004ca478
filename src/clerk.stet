// The village clerk, who turns one footstep's tremor times into a patch of possible cells. The
// clerk is given tremors and nothing else, not even the moment when the foot landed.
import ./area { Area }
import ./bells { is_in_earshot }
import ./tremors { Millis, Tremor, explains, travel_time }
import ./valley { Cell, Sill }
import ./warning { Warning }

// Returns a moment when a footstep on `cell` would have made the recorded times, if there is one.
// Each tremor allows a window of moments, and the windows have to overlap.
fn moment_of_step(cell: Cell, recorded: [Tremor]) -> Millis? {
  claim if result is some(moment) { explains(cell, moment, recorded) }
  claim if result is none {
    every moment: Millis { not explains(cell, moment, recorded) }
  }

  var earliest = Int.min_value(), latest = Int.max_value()
  for at, tremor in recorded {
    invariant every done in recorded[..at] {
      done.time - (latest + travel_time(cell, done.place)) >= -done.error
        and done.time - (earliest + travel_time(cell, done.place)) <= done.error
    }

    invariant every moment: Millis {
      if explains(cell, moment, recorded) { earliest <= moment <= latest }
    }

    middle = tremor.time - travel_time(cell, tremor.place)
    earliest = max(earliest, middle - tremor.error)
    latest = min(latest, middle + tremor.error)
    if earliest > latest { return none }
  }

  earliest
}

pub fn locate(recorded: [Tremor]) -> Area {
  // The patch is exactly the cells that are consistent with the times.
  claim every cell: Cell {
    result.has(cell) == any moment: Millis { explains(cell, moment, recorded) }
  }

  Area.of(cell => moment_of_step(cell, recorded) is not none)
}

// What the clerk pins up after a footstep: the times, and what follows from them.
pub type Report { pub readonly tremors: List<Tremor>, pub readonly warning: Warning }
  // No report has a patch that came from anything but its own times.
  claim every cell: Cell {
    @warning.patch.has(cell) == any moment: Millis { explains(cell, moment, @tremors) }
  }

pub fn Report.new(take recorded: List<Tremor>) -> Report {
  claim result.tremors == recorded

  warning = Warning.around(locate(recorded))
  Report { tremors: recorded, warning }
}

// The tremors as the player reads them. Times are counted from the first tremor, since the clerk
// has no other moment to count from.
pub fn Report.notes(self) -> List<Tremor> {
  claim result.size == @tremors.size
  claim every at in 1..result.size { result[at - 1].time <= result[at].time }

  // The notes allow the same footsteps as the records do, so the patch can be checked from them.
  claim if @tremors.map(tremor => tremor.time).min() is some(first) {
    every cell: Cell {
      every moment: Millis {
        explains(cell, moment - first, result) == explains(cell, moment, @tremors)
      }
    }
  }

  in_order = @tremors.sorted_by(tremor => tremor.time)
  in_order.map(tremor => Tremor { ..tremor, time: tremor.time - in_order[0].time })
}

pub table Advice | words: Str {
  sure           | "sure"
  maybe          | "maybe"
  too_far        | "too far"
}

// Whether a giant who's somewhere in the patch would hear this house's bell.
pub fn advise(patch: Area, house: Sill) -> Advice {
  claim (result is :sure) == every cell: Cell {
    if patch.has(cell) { is_in_earshot(cell, house) }
  }

  claim if result is not :sure {
    (result is :maybe) == any cell: Cell { patch.has(cell) and is_in_earshot(cell, house) }
  }

  suspects = patch.cells()
  if suspects.all(cell => is_in_earshot(cell, house)) { return :sure }
  if suspects.any(cell => is_in_earshot(cell, house)) { :maybe } else { :too_far }
}

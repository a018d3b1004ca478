// The cells that carts are called away from: a patch, and a margin around it.
import ./area { Area }
import ./valley { Cell }

// A footstep surprises any cart that's this close to it.
pub const scare_reach = 1

// The patch is where the last foot landed, and the next may land a cell further on. Warning's claim
// spells out the depth on purpose, so that a slip here fails its proof.
const margin = scare_reach + 1

// In order of danger.
pub type Risk = clear | margin | patch

pub type Warning { pub readonly patch: Area, pub readonly zone: Area }
  claim every cell: Cell {
    @zone.has(cell) == any suspect: Cell { @patch.has(suspect) and suspect.steps_to(cell) <= 2 }
  }

pub fn Warning.around(take patch: Area) -> Warning {
  claim result.patch == patch

  suspects = patch.cells()
  zone =
    Area.of(cell => patch.has(cell) or suspects.any(suspect => suspect.steps_to(cell) <= margin))
  Warning { patch, zone }
}

pub fn Warning.risk(self, cell: Cell) -> Risk {
  if @patch.has(cell) { :patch } else if @zone.has(cell) { :margin } else { :clear }
}

// Whether a move goes into neither the patch nor the margin from somewhere safer.
pub spec fn Warning.is_heeded_by(self, from: Cell, to: Cell) -> Bool {
  (@patch.has(from) or not @patch.has(to)) and (@zone.has(from) or not @zone.has(to))
}

test "the margin is two cells deep, and stops at the valley's edge" {
  warning = Warning.around(Area.of(cell => cell == Cell { x: 1, y: 9 }))
  expect warning.zone.size() == 4 * 5
  expect List.filled_by(5, x => warning.risk(Cell { x, y: 9 }))
    == [:margin, :patch, :margin, :margin, :clear]
}

// The eight farms. Each has a house with a windowsill, and a hayfield of three cells by two.
import ./valley { Cell, Sill }

pub table Farm | sill: Sill | corner: Cell {
  elm          | :elm       | Cell { x: 4, y: 2 }
  fern         | :fern      | Cell { x: 15, y: 1 }
  gorse        | :gorse     | Cell { x: 21, y: 2 }
  hazel        | :hazel     | Cell { x: 22, y: 9 }
  ivy          | :ivy       | Cell { x: 20, y: 15 }
  juniper      | :juniper   | Cell { x: 10, y: 16 }
  kestrel      | :kestrel   | Cell { x: 5, y: 15 }
  larch        | :larch     | Cell { x: 3, y: 8 }
}

pub fn Farm.field(self) -> List<Cell> {
  List.filled_by(6, plot => Cell { x: @corner.x + plot % 3, y: @corner.y + plot / 3 })
}

test "every field is its own, and is open meadow" {
  plots = Farm.all.flat_map(farm => farm.field())
  expect Set.of(plots).size == 48 and plots.all(plot => plot.ground() is :meadow)
}

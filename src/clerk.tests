import ./valley

type SmallError = Int where 0 <= it <= 100
type SmallTime = Int where 0 <= it <= 600
data Reading { place: Cell, time: SmallTime, error: SmallError }
type Readings = List<Reading> where it.size <= 4

fn exact_tremors(step: Cell, places: [Cell], error: tremors.TimingError) -> List<Tremor> {
  places.map(place => Tremor { place, time: 5000 + travel_time(step, place), error })
}

// The slow model works in floats, and tries each moment that the first tremor allows.
fn model_has(cell: Cell, recorded: [Tremor]) -> Bool {
  first = recorded.first() else return true
  delays = recorded.map(tremor => {
    distance = (F64(cell.x - tremor.place.x).powi(2) + F64(cell.y - tremor.place.y).powi(2)).sqrt()
    (40.0 * distance).floor().to_int() else panic("a distance is a small number")
  })

  for slip in -first.error..=first.error {
    moment = first.time + slip - delays[0]
    var is_explained = true
    for at, tremor in recorded {
      if (tremor.time - moment - delays[at]).abs() > tremor.error { is_explained = false }
    }

    if is_explained { return true }
  }

  false
}

test "the patch agrees with a search through the moments" (readings: Readings) {
  recorded = readings.map(each => Tremor { place: each.place, time: each.time, error: each.error })
  expect locate(recorded).cells() == valley.all_cells.filter(cell => model_has(cell, recorded))
}

test "shaking covers a cell in 40 ms" {
  expect travel_time(Cell { x: 1, y: 1 }, Cell { x: 4, y: 5 }) == 200
  expect travel_time(Cell { x: 1, y: 1 }, Cell { x: 0, y: 0 }) == 56
}

test "no tremors, or only one, could have come from anywhere" {
  expect locate([]).size() == 532
  expect locate([Tremor { place: valley.barn, time: 900, error: 0 }]).size() == 532
}

test "two glasses that tremble together leave the line between them" {
  tied = [4, 10].map(x => Tremor { place: Cell { x, y: 9 }, time: 700, error: 0 })
  expect locate(tied).cells() == valley.all_cells.filter(cell => cell.x == 7)
}

test "a time at the very edge of its error still counts" {
  (left, right) = (Cell { x: 0, y: 0 }, Cell { x: 10, y: 0 })
  late = each(459, 460, 461)
  patch = locate([
    Tremor { place: right, time: late, error: 40 },
    Tremor { place: left, time: 0, error: 20 },
  ])
  expect patch.has(left) == (late <= 460)
}

test "times that no footstep could make leave no cell" {
  expect locate([0, 100].map(time => Tremor { place: valley.barn, time, error: 10 })).size() == 0
}

test "glasses around the footstep beat glasses in a huddle" {
  step = Cell { x: 20, y: 6 }
  around = [Cell { x: 25, y: 2 }, Cell { x: 13, y: 1 }, Cell { x: 24, y: 16 }]
  huddle = [Cell { x: 11, y: 7 }, Cell { x: 11, y: 12 }, Cell { x: 14, y: 9 }]
  expect locate(exact_tremors(step, around, 30)).size() < 10
  expect locate(exact_tremors(step, huddle, 30)).size() > 50
}

test "glasses in a row can't tell one side from the other" {
  row = [3, 12, 22].map(x => Cell { x, y: 9 })
  expect locate(exact_tremors(Cell { x: 10, y: 4 }, row, 0)).cells()
    == [Cell { x: 10, y: 4 }, Cell { x: 10, y: 14 }]
}

test "the clerk's advice follows the patch, which a sounding bell makes larger" {
  (juniper_error, size, at_hazel): (tremors.TimingError, Int, Advice) =
    each((70, 9, :too_far), (210, 21, :maybe))
  patch = locate([
    Tremor { place: Sill.juniper.cell, time: 0, error: juniper_error },
    Tremor { place: Sill.fern.cell, time: 143, error: 70 },
    Tremor { place: Sill.hazel.cell, time: 303, error: 70 },
    Tremor { place: Sill.elm.cell, time: 400, error: 70 },
  ])

  expect patch.size() == size
  expect [Sill.juniper, :fern, :hazel, :elm].map(house => advise(patch, house))
    == [:sure, :maybe, at_hazel, :too_far]
}

test "one cell on the other side of earshot makes it a maybe" {
  (near, far) = (Cell { x: 16, y: 9 }, Cell { x: 16, y: 8 })
  expect advise(Area.of(cell => cell == near), :hazel) is :sure
  expect advise(Area.of(cell => cell == far), :hazel) is :too_far
  expect advise(Area.of(cell => cell == near or cell == far), :hazel) is :maybe
}

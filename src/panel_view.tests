import ./player { Player, watch_week }
import ./screen { Screen }
import ./tremors { Tremor }
import ./valley { Cell }

// One line of the clerk's notes, as it's read from the screen.
data Note { sill: Sill, delay: Int, error: Int }

fn read_note(line: Str) -> Note? {
  [key, title, delay, error, "ms"] = line.words().list() else return none
  Note {
    sill: try Sill.all.first_where(sill => "{sill.key}" == key and sill.title == title),
    delay: try (try delay.strip_prefix("+")).to_int(),
    error: try (try error.strip_prefix("±")).to_int(),
  }
}

fn read_notes(screen: Screen) -> List<Note> {
  screen.section("CLERK'S NOTES").filter_map(line => read_note(line))
}

test "the widest note fits the panel, and tied notes are both shown" {
  report = Report.new([
    Tremor { place: Sill.kestrel.cell, time: 6065, error: 140 },
    Tremor { place: Sill.gorse.cell, time: 5000, error: 70 },
    Tremor { place: Sill.juniper.cell, time: 5700, error: 70 },
    Tremor { place: Sill.smithy.cell, time: 5700, error: 140 },
  ])

  var frame = inks.blank_page(columns, 5)
  draw_notes(edit frame, 0, report)
  expect frame.text().lines().map(line => line.trim_end()) == [
    "CLERK'S NOTES",
    "g Gorse      +0 ±70 ms",
    "j Juniper  +700 ±70 ms",
    "d Smithy   +700 ±140 ms",
    "k Kestrel +1065 ±140 ms",
  ]
}

test "the notes give each recorded tremor's sill, delay and error, and the size of the patch" {
  set_time_limit(120s)
  var counts = Set<Int>(), errors = Set<Int>()
  watch_week(1, (state, screen) => {
    report = state.game.tracker.report
    notes = read_notes(screen)
    first = report.tremors.map(tremor => tremor.time).min() else 0
    expect notes.size == report.tremors.size and notes.map(note => note.delay).is_sorted()
    expect report.tremors.all(tremor => {
      notes.any(note => {
        note.sill.cell == tremor.place
          and note.delay == tremor.time - first
          and note.error == tremor.error
      })
    })

    lines = screen.section("CLERK'S NOTES")
    expect (lines[1] == "No tremors.") == notes.is_empty() and lines.size == 2 + max(notes.size, 1)
    expect lines[lines.size - 1]
      == match valley.all_cells.count(cell => report.warning.patch.has(cell)) {
        1 => "Patch of 1 cell"
        532 => "Could be anywhere!"
        size => "Patch of {size} cells"
      }

    counts.add(notes.size)
    errors.extend(notes.map(note => note.error))
  })

  // The week has to have shown every kind of note.
  expect counts == Set.of([0, 1, 2, 3, 4, 5]) and errors == Set.of([70, 140])
}

// What a player could do on paper: see that each two notes agree on when the foot landed.
fn fits_notes(cell: Cell, notes: [Note]) -> Bool {
  landings = notes.map(note => {
    (across, down) = (F64(cell.x - note.sill.cell.x), F64(cell.y - note.sill.cell.y))
    travel =
      (40.0 * (across * across + down * down).sqrt()).floor().to_int() else panic("it's small")
    (note.delay - travel, note.error)
  })

  landings.all(((a, a_error)) => landings.all(((b, b_error)) => a - b <= a_error + b_error))
}

test "a player who works from the notes gets just the cells that the map highlights" {
  set_time_limit(120s)
  rings_bells = each(false, true)
  var errors = Set<Int>()
  watch_week(2, (_, screen) => {
    notes = read_notes(screen)
    errors.extend(notes.map(note => note.error))
    expect valley.all_cells.filter(cell => screen.paper(cell) == :numbered(inks.Paper.patch.color))
      == valley.all_cells.filter(cell => fits_notes(cell, notes))
  }, rings_bells)

  expect errors.has(210) == rings_bells
}

test "the panel lists each glass with its water, and whether it's in the sun" {
  set_time_limit(120s)
  watch_week(4, (state, screen) => {
    game = state.game
    listed = Sill.all.filter_map(sill => {
      tenths = (try game.glasses.water_at(sill)).ceil_div(120)
      level = if tenths == 0 { "dry" } else { "━".repeat(tenths) + "┄".repeat(10 - tenths) }
      "{sill.key} {sill.title.pad_end(9)}{if game.is_sunny(sill) { "☼" } else { " " }} {level}"
    })

    lines = screen.section("GLASSES")
    expect lines[0] == "GLASSES       {game.glasses.in_hand} in hand" and lines[1..] == listed
  })
}

test "the errands and the jug are shown, in the survey too" {
  var player = Player.new()
  player.press(each("", "\t"))
  expect player.screen().section("YOUR ERRANDS") == ["YOUR ERRANDS    jug ●●●", "None."]
  player.press("a")
  expect player.screen().section("YOUR ERRANDS")[1..] == ["Fill a Bakery"]
  expect player.screen().section("GLASSES") == ["GLASSES       3 in hand"]
  player.press("bcAd ")
  for _ in 0..3 { player.finish_errand() }
  expect player.screen().section("YOUR ERRANDS")
    == ["YOUR ERRANDS    jug ○○○", "Fetch a Bakery", "then d", "2 rings left today"]

  player.finish_errand()
  expect player.screen().section("YOUR ERRANDS")[1..] == ["Get water for d Smithy"]
}

fn tally_lines(title: Str, tally: Tally) -> List<Text> {
  [
    title,
    "Loads brought in  " + "{tally.delivered}".pad_start(5),
    "Stacks flattened  " + "{tally.flattened}".pad_start(5),
    "Loads spilled     " + "{tally.spilled}".pad_start(5),
    "Carts surprised   " + "{tally.surprises}".pad_start(5),
    "False alarms      " + "{tally.false_alarms}".pad_start(5),
  ]
}

test "each evening shows the day's tally and the week's" {
  var player = Player.new(seed: 4), last_night = Tally {}
  for _ in 0..7 {
    player.press("abc ")
    player.play_until_evening()
    tally = player.state.game.tally()
    expect player.screen().section("TODAY") == tally_lines("TODAY", tally.since(last_night))
    expect player.screen().section("THIS WEEK") == tally_lines("THIS WEEK", tally)
    last_night = tally
    player.press("\r")
  }
}

// In a real week, two of the counts are often the same.
test "each count of a tally is on its own line" {
  tally = Tally { delivered: 1, flattened: 2, spilled: 3, surprises: 4, false_alarms: 5 }
  var frame = inks.blank_page(columns, 6)
  draw_tally(edit frame, 0, "TODAY", tally)
  expect frame.text().lines().map(line => "{line.trim_end()}") == tally_lines("TODAY", tally)
}

test "a ring is told from a fill or a fetch, first in the list or later" {
  var player = Player.new(seed: 5)
  player.press("rjjJrk")
  expect player.screen().section("YOUR ERRANDS")[1..]
    == ["Ring bell at j Juniper", "then j J rk", "0 rings left today"]
}

test "a list that's too long still shows the errand that Backspace and ! act on" {
  var player = Player.new(seed: 5)
  for (keys, first, later) in [
    ("ajkAJKbcdrjrk", "Fill a Bakery", "then j k A J K b c … rk"),
    ("\x7f", "Fill a Bakery", "then j k A J K b c d rj"),
    ("rk!", "Ring bell at k Kestrel", "then a j k A J K b … rj"),
  ] {
    player.press(keys)
    expect player.screen().section("YOUR ERRANDS")[1..3] == [first, later]
  }
}

// Reads back the line that follows the first errand. `later` has the keys of all the others.
fn expect_lists(line: Str, later: [Text]) {
  whole = "then {later.join(" ")}"
  if whole.size <= 23 {
    expect line == whole
    return
  }

  (start, last) = line.cut_text(" … ")
  expect last.map(keys => "{keys}") == later[later.size - 1] and whole.starts_with("{start} ")

  // There's no room for one more.
  next = later[start.words().count() - 1]
  expect line.char_count() + 1 + next.size > 23
}

test "every panel shows the first errand, the last, and all that fit between, wherever rings are" {
  set_time_limit(120s)
  first_ring = each(0..12)
  for second_ring in first_ring + 1..=13 {
    var game = Game.new(5), keys = List<Text>()
    for at in 0..14 {
      house = [Sill.juniper, :kestrel, :bakery][at % 3]
      errand: Errand = if at == first_ring {
        :ring(:juniper)
      } else if at == second_ring {
        :ring(:inn)
      } else if game.carrier.planned(game.glasses).water_at(house) is none {
        :fill(house)
      } else {
        :fetch(house)
      }

      game.order(errand)
      keys.push(app.keys_for(errand))
      for panel in [draw_report(game), draw_survey(game), draw_bell_list(game)] {
        text = panel.text()
        lines = text.lines()
        expect lines[16].trim_end().ends_with(" j Juniper")
        if at > 0 { expect_lists(lines[17].trim_end(), keys[1..]) }
      }
    }
  }
}

test "the list of bells has each built house, with what a ruler on the map would say of it" {
  set_time_limit(120s)
  var seen = Set<Text>()
  watch_week(2, (state, _) => {
    var player = Player.of(state)
    player.press("r")
    screen = player.screen()
    patch = valley.all_cells.filter(cell => screen.paper(cell) == :numbered(inks.Paper.patch.color))
    var listed = List<Text>()
    for house in Sill.all.filter(sill => state.game.is_built(sill)) {
      near =
        patch.count(cell => (cell.x - house.cell.x).pow(2) + (cell.y - house.cell.y).pow(2) <= 100)
      advice = if near == patch.size { "sure" } else if near == 0 { "too far" } else { "maybe" }
      listed.push("{house.key} {house.title.pad_end(7)}{advice.pad_start(14)}")
      seen.add(advice)
    }

    expect screen.section("BELLS")[1..] == listed
  })

  expect seen.size == 3
}

test "the evening says of each bell rung that day whether he heard it" {
  // He starts near 7,18, which is in earshot of Juniper and not of the Chapel.
  var player = Player.new(seed: 5)
  player.press("rjrb ")
  while player.state.is_running() {
    if player.state.game.today.ticks % 20 == 19 { expect not player.sees("heard") }
    player.state.tick()
  }

  expect player.screen().section("BELLS")
    == ["BELLS RUNG TODAY", "j Juniper         heard", "b Chapel      not heard"]

  player.press("\r ")
  player.play_until_evening()
  expect not player.sees("BELLS")
}

// Draws the four panels that can stand beside the map: the clerk's report, the survey, the list of
// bells and the evening's tally.
import extra/tui { Frame }
import ./app
import ./bells { Ring }
import ./carrier { Carrier, Errand }
import ./clerk { Report }
import ./game { Game }
import ./glasses
import ./inks { write }
import ./map_view
import ./survey { Grade }
import ./valley { Sill }
import ./week { Tally }

const columns = 23
const gauge_columns = 10

// The rows where the parts of a daytime panel begin.
const below_glasses_row = 7
const errands_row = 15
const rings_left_row = 18

pub fn draw_report(game: Game) -> Frame {
  var frame = daytime_panel(game)
  draw_glasses(edit frame, 0, game)
  draw_notes(edit frame, below_glasses_row, game.tracker.report)
  frame
}

pub fn draw_survey(game: Game) -> Frame {
  var frame = daytime_panel(game)
  draw_glasses(edit frame, 0, game)
  draw_grades(edit frame, below_glasses_row)
  frame
}

pub fn draw_bell_list(game: Game) -> Frame {
  var frame = daytime_panel(game)
  write(edit frame, 0, 0, "BELLS", :strong)
  write(edit frame, 9, 0, "Would he hear?", :faint)
  for at, house in Sill.all.filter(sill => game.is_built(sill)) {
    advice = clerk.advise(game.tracker.report.warning.patch, house)
    write(edit frame, 0, 1 + at, bell_line(house, advice.words), advice_ink(advice))
  }

  frame
}

pub fn draw_evening(game: Game) -> Frame {
  var frame = inks.blank_page(columns, valley.height)
  draw_tally(edit frame, 0, "TODAY", game.tally().since(game.today.tally_at_dawn))
  draw_tally(edit frame, 7, "THIS WEEK", game.tally())
  draw_rings(edit frame, 14, game.rings_revealed())
  frame
}

// A panel that's blank above the errands and the rings left, which show all day.
fn daytime_panel(game: Game) -> Frame {
  var frame = inks.blank_page(columns, valley.height)
  draw_errands(edit frame, errands_row, game.carrier)
  draw_rings_left(edit frame, rings_left_row, game)
  frame
}

table advice_ink(advice: clerk.Advice) -> inks.Ink {
  :sure    => :strong
  :maybe   => :plain
  :too_far => :faint
}

fn bell_line(house: Sill, remark: Str) -> Text {
  "{house.key} {house.title}".pad_end(columns - remark.size) + remark
}

fn draw_rings_left(edit frame: Frame, row: Int, game: Game) {
  write(edit frame, 0, row, "{game.rings_left().with_noun("ring", "rings")} left today", :faint)
}

fn draw_grades(edit frame: Frame, top: Int) {
  write(edit frame, 0, top, "SURVEY", :strong)
  write(edit frame, 0, top + 1, "After your errands, a", :plain)
  write(edit frame, 0, top + 2, "step makes a patch of", :plain)
  for at, grade in Grade.all {
    shade = map_view.grade_shading(grade)
    frame.put(0, top + 3 + at, shade.pattern.text, shade.pattern.ink.on(shade.paper))
    size = if grade is :lost { "more than that" } else { "up to {grade.most_cells} cells" }
    write(edit frame, 3, top + 3 + at, size, :plain)
  }
}

fn draw_rings(edit frame: Frame, top: Int, rings: [Ring]) {
  if rings.is_empty() { return }
  write(edit frame, 0, top, "BELLS RUNG TODAY", :strong)
  for at, ring in rings {
    outcome = if ring.was_heard { "heard" } else { "not heard" }
    write(edit frame, 0, top + 1 + at, bell_line(ring.house, outcome), :plain)
  }
}

fn draw_tally(edit frame: Frame, top: Int, title: Str, tally: Tally) {
  write(edit frame, 0, top, title, :strong)
  lines = [
    ("Loads brought in", tally.delivered),
    ("Stacks flattened", tally.flattened),
    ("Loads spilled", tally.spilled),
    ("Carts surprised", tally.surprises),
    ("False alarms", tally.false_alarms),
  ]

  for at, (label, count) in lines {
    line = label.pad_end(columns - 5) + "{count}".pad_start(5)
    write(edit frame, 0, top + 1 + at, line, if at == 0 { :hay } else { :plain })
  }
}

fn draw_glasses(edit frame: Frame, top: Int, game: Game) {
  write(edit frame, 0, top, "GLASSES", :strong)
  write(edit frame, 14, top, "{game.glasses.in_hand} in hand", :faint)
  var row = top + 1
  for sill in Sill.all {
    water = game.glasses.water_at(sill) else continue
    ink = map_view.water_ink(game, sill)
    write(edit frame, 0, row, "{sill.key} {sill.title}", ink)
    if game.is_sunny(sill) { write(edit frame, 11, row, "☼", :hay) }
    level = if water == 0 { "dry" } else { gauge(water, glasses.full, gauge_columns) }
    write(edit frame, columns - gauge_columns, row, level, ink)
    row += 1
  }
}

// A bar that's empty only when `amount` is 0.
pub fn gauge(amount: Int, total: Int, width: Int) -> Text {
  filled = (amount * width).ceil_div(total)
  "━".repeat(filled) + "┄".repeat(width - filled)
}

fn draw_notes(edit frame: Frame, top: Int, report: Report) {
  write(edit frame, 0, top, "CLERK'S NOTES", :strong)
  notes = report.notes()
  if notes.is_empty() { write(edit frame, 0, top + 1, "No tremors.", :faint) }
  for at, tremor in notes {
    sill = Sill.all.first_where(sill => sill.cell == tremor.place)
      else panic("glasses stand only on sills")
    delay = "+{tremor.time}".pad_start(5)
    line = "{sill.key} {sill.title.pad_end(8)}{delay} ±{tremor.error} ms"
    write(edit frame, 0, top + 1 + at, line, :plain)
  }

  size = report.warning.patch.size()
  verdict = if size == valley.cell_count {
    "Could be anywhere!"
  } else {
    "Patch of {size.with_noun("cell", "cells")}"
  }

  write(edit frame, 0, top + 1 + max(notes.size, 1), verdict, :notice)
}

fn draw_errands(edit frame: Frame, top: Int, player: Carrier) {
  write(edit frame, 0, top, "YOUR ERRANDS", :strong)
  jug = "●".repeat(player.jug) + "○".repeat(carrier.jug_size - player.jug)
  write(edit frame, 16, top, "jug {jug}", :water)

  errand = player.errands.first() else return write(edit frame, 0, top + 1, "None.", :faint)
  task = match errand {
    :fill(_) if player.jug == 0 => "Get water for"
    :fill(_) => "Fill"
    :fetch(_) => "Fetch"
    :ring(_) => "Ring bell at"
  }

  write(edit frame, 0, top + 1, "{task} {errand.sill().key} {errand.sill().title}", :carrier)
  if player.errands.size > 1 {
    write(edit frame, 0, top + 2, later_line(player.errands[1..]), :plain)
  }
}

// If they don't all fit, the last one still shows, since Backspace and `!` act on it.
fn later_line(errands: [Errand]) -> Text {
  all_keys = errands.map(errand => app.keys_for(errand))
  whole = "then {all_keys.join(" ")}"
  if whole.size <= columns { return whole }

  ending = " … {all_keys[all_keys.size - 1]}"
  var line = "then"
  for keys in all_keys {
    if line.size + 1 + keys.size + ending.char_count() > columns { break }
    line.add(" {keys}")
  }

  line + ending
}

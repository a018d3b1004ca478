// Draws the valley. A cell is two columns wide, which makes it about square.
import extra/tui { Frame, Style }
import ./carts
import ./game { Game }
import ./glasses
import ./inks { Ink, Paper }
import ./survey { Grade, Survey }
import ./valley { Cell, Sill }

pub const columns = 2 * valley.width

pub data Tile { text: Text, ink: Ink }

// A building that nothing is drawn over is a farm that's yet to be cleared.
table ground_tile(ground: valley.Ground) -> Tile {
  :meadow             => Tile { text: "· ", ink: :grass }
  :woods or :building => Tile { text: "♣♣", ink: :woods }
  :pond               => Tile { text: "~~", ink: :pond }
}

const barn_tile = Tile { text: "▟▙", ink: :barn }
const well_tile = Tile { text: "()", ink: :water }
const stack_tile = Tile { text: "▲ ", ink: :hay }
const stubble_tile = Tile { text: ",,", ink: :stubble }
const ruin_tile = Tile { text: "__", ink: :hay }
const carrier_tile = Tile { text: "@ ", ink: :carrier }
const bell_tile = Tile { text: "♪", ink: :strong }
const footprint_tile = Tile { text: "●:", ink: :plain }
const giant_tile = Tile { text: "Zz", ink: :strong }
const patch_tile = Tile { text: "▒▒", ink: :patch }
const margin_tile = Tile { text: "░░", ink: :margin }

pub fn water_ink(game: Game, sill: Sill) -> Ink {
  if game.shows_ripple(sill) { return :ripple }
  match game.glasses.error_at(sill) {
    none => :alarm
    some(error) => if error == glasses.fresh_error { :water } else { :low_water }
  }
}

fn house_ink(game: Game, sill: Sill) -> Ink {
  if game.carrier.errands.has(:fill(sill)) { return :carrier }
  if game.is_sunny(sill) { :hay } else { :strong }
}

const water_levels = ["▁", "▂", "▃", "▄", "▅", "▆", "▇"]

fn sill_tile(game: Game, sill: Sill) -> Tile {
  glass = game.glasses.water_at(sill)
  mark: Str = match glass {
    _ if game.is_sounding(sill) => bell_tile.text
    none => "⌂"
    _ if game.shows_ripple(sill) => "≈"
    some(0) => "×"
    some(water) => water_levels[(water - 1) * water_levels.size / glasses.full]
  }

  ink = if glass is none { house_ink(game, sill) } else { water_ink(game, sill) }
  Tile { text: "{mark}{sill.key}", ink }
}

table cart_tile(activity: carts.Activity, is_loaded: Bool) -> Tile {
  :working    | false => Tile { text: "o=", ink: :cart }
  :working    | true  => Tile { text: "o▲", ink: :cart }
  :waiting    | _     => Tile { text: "o?", ink: :notice }
  :fleeing    | _     => Tile { text: "o!", ink: :strong }
  :frightened | _     => Tile { text: "*!", ink: :alarm }
}

// What stands on each cell, in the order of `all_cells`.
fn scenery(game: Game) -> List<Tile?> {
  var tiles: List<Tile?> = valley.all_cells.map(_ => none)
  tiles[valley.barn.index()] = barn_tile
  tiles[valley.well.index()] = well_tile
  for sill in Sill.all {
    if game.is_built(sill) { tiles[sill.cell.index()] = sill_tile(game, sill) }
  }

  for plot in game.farms().flat_map(farm => farm.field()) { tiles[plot.index()] = stubble_tile }
  for plot in game.hay.ruins { tiles[plot.index()] = ruin_tile }
  for plot in game.hay.stacks { tiles[plot.index()] = stack_tile }
  for cart in game.carts {
    tiles[cart.cell.index()] = cart_tile(cart.activity, game.hay.loaded.has(cart.farm))
  }

  tiles[game.carrier.cell.index()] = carrier_tile
  tiles
}

// The color behind a cell, and a pattern for when nothing stands on it. A terminal without colors
// shows only the pattern.
pub data Shading { paper: Paper, pattern: Tile }

const patch_shading = Shading { paper: :patch, pattern: patch_tile }
const margin_shading = Shading { paper: :margin, pattern: margin_tile }

pub table grade_shading(grade: Grade) -> Shading {
  :sharp => Shading { paper: :sharp, pattern: Tile { text: "++", ink: :survey } }
  :fair  => Shading { paper: :fair, pattern: Tile { text: "+ ", ink: :survey } }
  :vague => Shading { paper: :vague, pattern: Tile { text: "- ", ink: :survey } }
  :lost  => Shading { paper: :lost, pattern: Tile { text: "  ", ink: :survey } }
}

// A grade covers woods and ponds too, since half of one grade's mark would read as another's.
pub fn draw_survey(game: Game, survey: Survey) -> Frame {
  paint(scenery(game), (edit frame, cell, standing) => {
    shade = grade_shading(survey.grade(cell))
    put_tile(edit frame, cell, standing else shade.pattern, shade.paper)
  })
}

// When the fog lifts in the evening, the giant's footprints take the place of the patch.
pub fn draw_trail(game: Game) -> Frame {
  trail = game.footprints()
  var tiles = scenery(game)
  for foot in trail {
    tiles[foot.index()] = if game.hay.ruins.has(foot) { ruin_tile } else { footprint_tile }
  }

  if trail.last() is some(foot) { tiles[foot.index()] = giant_tile }
  paint(tiles, (edit frame, cell, standing) => {
    paper: Paper = if trail.has(cell) { :trail } else { :fog }
    put_tile(edit frame, cell, standing else ground_tile(cell.ground()), paper)
  })
}

pub fn draw_patch(game: Game, has_colors: Bool) -> Frame {
  warning = game.tracker.report.warning
  paint(scenery(game), (edit frame, cell, standing) => match warning.risk(cell) {
    :patch => put_warned(edit frame, cell, standing, patch_shading, reverses: not has_colors)
    :margin => put_warned(edit frame, cell, standing, margin_shading, reverses: false)
    :clear => put_tile(edit frame, cell, standing else ground_tile(cell.ground()), :fog)
  })
}

// What the marks on a map mean.
pub type Legend = List<(Tile, Paper, Text)>

pub const scenery_legend: Legend = [
  (stack_tile, :fog, "hay"),
  (cart_tile(:working, false), :fog, "cart"),
  (Tile { text: "▇a", ink: :water }, :fog, "glass"),
  (barn_tile, :fog, "barn"),
  (well_tile, :fog, "well"),
  (carrier_tile, :fog, "you"),
  (bell_tile, :fog, "bell"),
]

const warning_legend: Legend = [(patch_tile, :patch, "patch"), (margin_tile, :margin, "margin")]
pub const patch_legend: Legend = warning_legend + scenery_legend

pub const trail_legend: Legend = [
  (footprint_tile, :trail, "footprint"),
  (giant_tile, :trail, "giant"),
  (stack_tile, :fog, "hay"),
  (ruin_tile, :fog, "flattened hay"),
]

pub fn draw_legend(width: Int, entries: Legend) -> Frame {
  var frame = inks.blank_page(width, 1), column = 0
  for (tile, paper, meaning) in entries {
    frame.put(column, 0, tile.text, tile.ink.on(paper))
    column += tile.text.char_count() + 1
    inks.write(edit frame, column, 0, meaning, :faint)
    column += meaning.size + 2
  }

  frame
}

// Makes a map by calling `put_cell` for each cell, with whatever stands on it.
fn paint(tiles: [Tile?], put_cell: fn(edit Frame, Cell, Tile?)) -> Frame {
  var frame = Frame.new((columns, valley.height))
  for index, standing in tiles { put_cell(edit frame, valley.all_cells[index], standing) }
  frame
}

// Draws a cell of the patch or the margin. Whatever stands there hides the pattern, so without
// colors it takes reverse video to show the warning. Woods and ponds keep half of their cell, so
// that the valley shows through.
fn put_warned(edit frame: Frame, cell: Cell, standing: Tile?, shade: Shading, reverses: Bool) {
  if standing is some(tile) {
    return put(edit frame, cell, tile.text, Style { ..tile.ink.on(shade.paper), reverse: reverses })
  }

  put_tile(edit frame, cell, shade.pattern, shade.paper)
  if cell.ground() is not :meadow {
    ground = ground_tile(cell.ground())
    put(edit frame, cell, "{ground.text.char_list()[0]}", ground.ink.on(shade.paper))
  }
}

fn put_tile(edit frame: Frame, cell: Cell, tile: Tile, paper: Paper) {
  put(edit frame, cell, tile.text, tile.ink.on(paper))
}

fn put(edit frame: Frame, cell: Cell, text: Str, style: Style) {
  frame.put(2 * cell.x, cell.y, text, style)
}

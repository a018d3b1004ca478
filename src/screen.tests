// Reads the page back for the tests. The layout is spelled out here, and not taken from the views,
// so that a test fails if some part of the page moves.
import extra/tui { Frame }
import ./valley { Cell }

const header_row = 0

// The map and the panel both run from this row down to the legend.
const map_row = 1
const legend_row = 20
const news_row = 21
const prompt_row = 22
const keys_row = 23
const map_columns = 56
const panel_column = 57
const grade_key_row = 11

// One column of one row.
pub data Glyph { char: Char, style: tui.Style }

pub data Screen { rows: List<List<Glyph>> }

// A mark as the legend or the survey's key shows it.
pub data Sample { mark: Text, style: tui.Style }

pub fn Sample.paper(self) -> tui.Color { @style.background }

pub fn Screen.of(frame: Frame) -> Screen {
  var rows = frame.runs().map(runs => {
    runs.flat_map(run => run.text.char_list().map(char => Glyph { char, style: run.style }))
  })

  // A terminal's row ends at the last thing that can be seen on it.
  for edit row in rows {
    row.grow_to(frame.columns, Glyph { char: ' ', style: tui.Style {} })
  }

  Screen { rows }
}

fn text_of(glyphs: [Glyph]) -> Text { glyphs.map(glyph => "{glyph.char}").join("") }

pub fn Screen.line(self, row: Int) -> Text { text_of(@rows[row]) }

pub fn Screen.header(self) -> Text { @line(header_row) }

pub fn Screen.legend_line(self) -> Text { @line(legend_row) }

// The first line of the news, which says what has happened.
pub fn Screen.news(self) -> Text { @line(news_row) }

// The second, which says what the player could do, or why a key did nothing.
pub fn Screen.prompt(self) -> Text { @line(prompt_row) }

pub fn Screen.key_line(self) -> Text { @line(keys_row) }

// The panel's lines from the one that starts with `title` to the next blank line.
pub fn Screen.section(self, title: Str) -> List<Text> {
  lines = @rows[map_row..legend_row].map(row => "{text_of(row[panel_column..]).trim_end()}")
  top = lines.find_where(line => line.starts_with(title)) else panic("there's no {title}")
  size = lines[top..].find_where(line => line.is_empty()) else lines.size - top
  copy lines[top..top + size]
}

pub fn Screen.map_glyphs(self) -> List<Glyph> {
  @rows[map_row..legend_row].flat_map(row => copy row[..map_columns])
}

fn Screen.glyphs_at(self, cell: Cell) -> [Glyph] { @rows[map_row + cell.y][2 * cell.x..][..2] }

// The two characters of a cell of the map, which are all that a terminal without colors shows.
pub fn Screen.mark(self, cell: Cell) -> Text { text_of(@glyphs_at(cell)) }

// The style of a cell's first character.
pub fn Screen.style(self, cell: Cell) -> tui.Style { @glyphs_at(cell)[0].style }

// The color behind a cell of the map.
pub fn Screen.paper(self, cell: Cell) -> tui.Color { @style(cell).background }

pub fn Screen.papers(self) -> List<tui.Color> { valley.all_cells.map(cell => @paper(cell)) }

fn sample_at_start(glyphs: [Glyph]) -> Sample {
  Sample { mark: text_of(glyphs[..2]), style: glyphs[0].style }
}

// How the legend shows this meaning.
pub fn Screen.legend(self, meaning: Str) -> Sample {
  row = @rows[legend_row]
  for at in 0..row.size - 3 {
    if text_of(row[at + 3..]).starts_with(meaning) { return sample_at_start(row[at..]) }
  }

  panic("the legend has no {meaning}")
}

// How the survey's panel shows the four grades, from the sharpest down.
pub fn Screen.grade_key(self) -> List<Sample> {
  @rows[grade_key_row..][..4].map(row => sample_at_start(row[panel_column..]))
}

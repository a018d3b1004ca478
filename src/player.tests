// A player for the tests of the screen. A Session runs the view with no terminal.
import extra/term_ui as ui
import extra/tui { Frame }
import ./app { App }
import ./tracking
import ./valley { Cell, Sill }
import ./view

const tick = Duration.from_ms(tracking.tick_millis)

pub data Player { state: App, session: ui.Session }

// A player who has read the opening page.
pub fn Player.new(size: (Int, Int) = (80, 24), seed: Int = 1) -> Player {
  Player.of(App.new(seed), size)
}

pub fn Player.of(take state: App, size: (Int, Int) = (80, 24)) -> Player {
  var player = Player { state, session: ui.Session.new(size) }
  _ = player.look()
  player.press("\r")
  player
}

pub fn Player.look(edit self) -> Frame {
  @session.render((edit provider) => with ui.View = edit provider {
    view.show(edit @state, has_colors: true)
  })
}

pub fn Player.sees(edit self, text: Str) -> Bool { @look().text().contains(text) }

pub fn Player.press(edit self, keys: Str) {
  @session.send_keys(keys)
  _ = @look()
}

pub fn Player.wait(edit self, time: Duration) {
  for _ in 0..time.ms() / tick.ms() {
    @session.advance(tick)
    _ = @look()
  }
}

// Plays a week, and shows `check` the screen every three seconds, and whenever a cart is surprised.
// Every glass is moved each morning and is then left alone, so some run low and some dry up.
pub fn watch_week(seed: Int, check: fn(App, Screen), rings_bells: Bool = false) {
  var player = Player.new(seed: seed)
  for day in 0..7 {
    game = copy player.state.game
    built = Sill.all.filter(sill => game.is_built(sill))
    for sill in built { player.press("{sill.key.upper_ascii()}") }
    for at in 0..game.glasses.owned { player.press("{built[(day + at) % built.size].key}") }
    if rings_bells {
      for at in 0..2 { player.press("r{built[(day + at) % built.size].key}") }
    }

    player.press(" ")
    while player.state.is_running() {
      surprises = player.state.game.tally().surprises
      player.state.tick()
      if player.state.game.today.ticks % 61 == 1
          or player.state.game.tally().surprises > surprises {
        screen = player.screen()
        check(player.state, screen)
      }
    }

    player.press("\r")
  }
}

// One column of one row.
pub data Glyph { char: Char, style: tui.Style }

pub data Screen { rows: List<List<Glyph>> }

pub fn Player.screen(edit self) -> Screen { Screen.of(@look()) }

pub fn Screen.of(frame: Frame) -> Screen {
  var rows = frame.runs().map(runs => {
    runs.flat_map(run => run.text.char_list().map(char => Glyph { char, style: run.style }))
  })

  // A terminal's row ends at the last thing that can be seen on it.
  for edit row in rows {
    row.grow_to(frame.columns, Glyph { char: ' ', style: tui.Style {} })
  }

  Screen { rows }
}

fn text_of(glyphs: [Glyph]) -> Text { glyphs.map(glyph => "{glyph.char}").join("") }

// The panel's lines from the one that starts with `title` to the next blank line.
pub fn Screen.section(self, title: Str) -> List<Text> {
  lines = @rows[1..20].map(row => "{text_of(row[57..]).trim_end()}")
  top = lines.find_where(line => line.starts_with(title)) else panic("there's no {title}")
  size = lines[top..].find_where(line => line.is_empty()) else lines.size - top
  copy lines[top..top + size]
}

pub fn Screen.map(self) -> List<List<Glyph>> { @rows[1..20].map(row => copy row[..56]) }

// The color behind a cell of the map.
pub fn Screen.paper(self, cell: Cell) -> tui.Color {
  @rows[1 + cell.y][2 * cell.x].style.background
}

// The two characters of a cell of the map, which are all that a terminal without colors shows.
pub fn Screen.mark(self, cell: Cell) -> Text { text_of(@rows[1 + cell.y][2 * cell.x..][..2]) }

pub fn Screen.line(self, row: Int) -> Text { text_of(@rows[row]) }

// The mark that the legend gives this meaning, and the color behind it.
pub fn Screen.legend(self, meaning: Str) -> (Text, tui.Color) {
  row = @rows[20]
  for at in 0..row.size - 3 {
    if text_of(row[at + 3..]).starts_with(meaning) {
      return (text_of(row[at..at + 2]), row[at].style.background)
    }
  }

  panic("the legend has no {meaning}")
}

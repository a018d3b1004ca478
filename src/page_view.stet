// Lays out the page: the header, the map, the panel, the news and the keys.
import extra/tui { Frame }
import ./app { App }
import ./game { Game }
import ./help_view
import ./inks { write }
import ./map_view
import ./news
import ./panel_view
import ./week

pub const columns = 80
pub const rows = 24
const panel_column = map_view.columns + 1
const news_row = rows - 3

// The key line is full, so this goes above its right end, where no news reaches.
const urgent_key_help = "! urgent"

pub fn draw(state: App, has_colors: Bool) -> Frame {
  if state.interruption == :help { return help_view.draw(columns, rows) }

  game = state.game
  var frame = inks.blank_page(columns, rows)
  draw_header(edit frame, game)
  (map, legend, panel) = if state.stage is :evening {
    (map_view.draw_trail(game), map_view.trail_legend, panel_view.draw_evening(game))
  } else if state.interruption == :choose_bell {
    (map_view.draw_patch(game, has_colors), map_view.patch_legend, panel_view.draw_bell_list(game))
  } else if state.survey is some(survey) {
    (map_view.draw_survey(game, survey), map_view.scenery_legend, panel_view.draw_survey(game))
  } else {
    (map_view.draw_patch(game, has_colors), map_view.patch_legend, panel_view.draw_report(game))
  }

  frame.put_frame(0, 1, map)
  frame.put_frame(panel_column, 1, panel)
  frame.put_frame(0, news_row - 1, map_view.draw_legend(columns, legend))
  for at, line in news.lines(state) { write(edit frame, 0, news_row + at, line.text, line.ink) }
  write(edit frame, 0, rows - 1, key_help(state), :faint)
  if shows_urgent_key(state) {
    write(edit frame, columns - urgent_key_help.size, rows - 2, urgent_key_help, :faint)
  }

  frame
}

fn draw_header(edit frame: Frame, game: Game) {
  daylight = panel_view.gauge(week.ticks_per_day - game.today.ticks, week.ticks_per_day, 16)
  write(edit frame, 0, 0, game.today.day.title, :strong)
  write(edit frame, 10, 0, daylight, :plain)
  write(edit frame, 30, 0, "Hay in the barn {game.tally().delivered}/{week.winter_needs}", :hay)
  write(edit frame, panel_column, 0, "False alarms {game.tally().false_alarms}", :notice)
}

fn shows_urgent_key(state: App) -> Bool {
  state.takes_errands() and state.game.carrier.errands.size > 1
}

fn key_help(state: App) -> Str {
  match state.stage {
    :evening if state.game.is_over() => "n new week  q quit"
    :evening => "Enter go on  ? help  q quit"
    _ if state.interruption == :choose_bell => "a-l ring that bell  q quit  any other key go back"
    :working => "a-l fill  A-L fetch  r bell  Bksp undo  Tab survey  Space pause  ? help  q quit"
    else => "a-l fill  A-L fetch  r bell  Bksp undo  Tab survey  Space go  ? help  q quit"
  }
}

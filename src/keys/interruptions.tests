// The help, the list of bells and the question before quitting, which each wait for the next key.
import extra/tui
import ../app { Interruption }
import ../player { Player }
import ../week

table opening_key(interruption: Interruption) -> Str {
  :help         => "?"
  :confirm_quit => "q"
  :choose_bell  => "r"
}

table telltale(interruption: Interruption) -> Str {
  :help         => "Footsteps in the Water Glass"
  :confirm_quit => "Press q again"
  :choose_bell  => "BELLS"
}

// As a terminal sends them. The last two are Escape and Down.
const plain_keys: List<Text> = ["z", "r", "!", "?", " ", "\t", "\r", "\x7f", "\x1b", "\x1b[B"]

// Ctrl-A, Alt-A, Alt-Q, Shift-Tab and Shift-Up.
const modified_keys: List<Text> = ["\x01", "\x1ba", "\x1bq", "\x1b[Z", "\x1b[1;2A"]

// Opens the interruption, has `send_key` answer it, and expects all to be as it was.
fn Player.expect_just_closed(edit self, interruption: Interruption, send_key: fn(edit Player)) {
  (before, errands, stage) = (@screen(), @errands(), @state.stage)
  @press(opening_key(interruption))
  expect @state.interruption == interruption
  send_key(edit self)
  expect @screen() == before and @errands() == errands and @state.stage == stage
  expect @state.interruption is none and not @session.has_quit()
}

test "each is closed by every kind of key, with every modifier, which does nothing else" {
  set_time_limit(120s)
  var start = Player.new(seed: 5)
  start.press("jk ")
  start.wait(50ms)
  (size, interruption) = (each((80, 24), (79, 24)), each(Interruption.all))

  var keys: List<tui.Key> = [:enter, :tab, :backspace, :escape, :up, :down, :left, :right]
  keys += [:home, :end, :page_up, :page_down, :insert, :delete, :function(1)]
  for char in "aAhlqrz!? ".chars { keys.push(:char(char)) }
  for key in keys {
    for mods in tui.Mods.all {
      // A plain q quits, and a house's letter answers the list of bells.
      if mods is :plain and key == :char('q') { continue }
      if mods is :plain and interruption is :choose_bell and key is :char('a' | 'A' | 'h' | 'l') {
        continue
      }

      // Each key gets its own Session, since one takes no more keys after Ctrl-Z.
      var player = Player.of(start.state, size)
      player.expect_just_closed(
        interruption,
        (edit waiting) => waiting.session.send_event(:key(key, mods)),
      )
      expect player.state.is_running() and player.errands() == "j k"
    }
  }
}

test "closing one brings back the morning, the working day, the pause or the survey" {
  set_time_limit(120s)
  var player = Player.new(seed: 5)
  interruption = each(Interruption.all)

  // On Monday morning, q quits without asking.
  if interruption is :confirm_quit {
    player.press(" ")
    player.play_until_evening()
    player.press("\r")
  }

  player.press("ab" + each("", " ", "  ", "\t"))
  for key in plain_keys + modified_keys {
    player.expect_just_closed(interruption, (edit waiting) => waiting.press(key))
  }
}

test "each stops the clock until it's closed" {
  var player = Player.new(seed: 5)
  interruption = each(Interruption.all)
  player.press(" ")
  player.wait(1s)
  player.press(opening_key(interruption))
  player.wait(1s)
  expect player.sees(telltale(interruption)) and player.state.game.tracker.now == 1000
  player.press(each(modified_keys + ["z"]))
  expect not player.sees(telltale(interruption))
  player.wait(1s)
  expect player.state.game.tracker.now == 2000
}

test "quitting a week that's under way takes two q's in a row" {
  var player = Player.new()
  player.press(" ")
  player.wait(1s)
  player.press("q" + each(modified_keys + ["a"]) + "q")
  expect player.sees("Press q again") and not player.session.has_quit()
  player.press("q")
  expect player.session.has_quit()
}

test "a window that's too small still asks for the second q" {
  var player = Player.new()
  player.press(" ")
  player.wait(1s)
  player.session.resize((79, 24))
  player.press("q")
  expect player.sees("Press q again") and not player.session.has_quit()
  player.press("z")
  expect player.sees("needs 80 by 24") and not player.sees("Press q again")
}

test "on every screen, large or small, q either quits or asks for another that does" {
  var player = Player.new()
  player.press(" ")
  player.skip_ticks(each(0, 1, week.ticks_per_day))
  player.press(each("", " ", "\t", "?", "D", "\r", "r"))
  player.session.resize(each((20, 5), (79, 24), (80, 1), (80, 23), (80, 24), (120, 40)))

  player.press("q")
  expect player.session.has_quit() == (player.state.game.tracker.now == 0)
  if player.session.has_quit() { return }
  expect player.sees("Press q again")
  player.press("q")
  expect player.session.has_quit()
}

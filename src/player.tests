// A player for the tests of the screen. A Session runs the view with no terminal.
import extra/term_ui as ui
import extra/tui { Frame }
import ./app { App }
import ./screen { Screen }
import ./tracking
import ./valley { Sill }
import ./view

const tick = Duration.from_ms(tracking.tick_millis)

pub data Player { state: App, session: ui.Session }

// A player who has read the opening page.
pub fn Player.new(size: (Int, Int) = (80, 24), seed: Int = 1) -> Player {
  Player.of(App.new(seed), size)
}

pub fn Player.of(take state: App, size: (Int, Int) = (80, 24)) -> Player {
  var player = Player { state, session: ui.Session.new(size) }
  _ = player.look()
  player.press("\r")
  player
}

// The day is running, with glasses on a, j and k, and the jug is empty.
pub fn Player.with_glasses_set() -> Player {
  var player = Player.new(seed: 5)
  player.press("ajk ")
  for _ in 0..3 { player.finish_errand() }

  // The way from a to j passes the well, so there's still water for one glass.
  player.press("k")
  player.finish_errand()
  player
}

pub fn Player.look(edit self) -> Frame {
  @session.render((edit provider) => with ui.View = edit provider {
    view.show(edit @state, has_colors: true)
  })
}

pub fn Player.screen(edit self) -> Screen { Screen.of(@look()) }

pub fn Player.sees(edit self, text: Str) -> Bool { @look().text().contains(text) }

pub fn Player.press(edit self, keys: Str) {
  @session.send_keys(keys)
  _ = @look()
}

// Lets time pass as it does at a terminal, with the screen drawn on each tick.
pub fn Player.wait(edit self, time: Duration) {
  for _ in 0..time.ms() / tick.ms() {
    @session.advance(tick)
    _ = @look()
  }
}

// This is quicker than waiting, since it goes around the view and draws nothing.
pub fn Player.skip_ticks(edit self, ticks: Int) {
  for _ in 0..ticks { @state.tick() }
}

pub fn Player.play_until_evening(edit self) {
  while @state.is_running() { @state.tick() }
  expect @state.stage is :evening
}

// Runs the clock until the first errand is done.
pub fn Player.finish_errand(edit self) {
  size = @state.game.carrier.errands.size
  while @state.game.carrier.errands.size == size {
    expect @state.is_running()
    @state.tick()
  }
}

pub fn Player.finish_all_errands(edit self) {
  while not @state.game.carrier.errands.is_empty() { @finish_errand() }
}

// The keys of the errands on the list.
pub fn Player.errands(self) -> Text {
  @state.game.carrier.errands.map(errand => app.keys_for(errand)).join(" ")
}

// Plays a week, and shows `check` the screen every three seconds, and whenever a cart is surprised.
// Every glass is moved each morning and is then left alone, so some run low and some dry up.
pub fn watch_week(seed: Int, check: fn(App, Screen), rings_bells: Bool = false) {
  var player = Player.new(seed: seed)
  for day in 0..7 {
    game = copy player.state.game
    built = Sill.all.filter(sill => game.is_built(sill))
    for sill in built { player.press("{sill.key.upper_ascii()}") }
    for at in 0..game.glasses.owned { player.press("{built[(day + at) % built.size].key}") }
    if rings_bells {
      for at in 0..2 { player.press("r{built[(day + at) % built.size].key}") }
    }

    player.press(" ")
    while player.state.is_running() {
      surprises = player.state.game.tally().surprises
      player.state.tick()
      if player.state.game.today.ticks % 61 == 1
          or player.state.game.tally().surprises > surprises {
        screen = player.screen()
        check(player.state, screen)
      }
    }

    player.press("\r")
  }
}

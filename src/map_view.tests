// These tests compare the map, cell by cell, with what the legend and README.md say that it means.
import colors
import ./fixtures { glasses_on }
import ./player { Player, watch_week }

fn cart_mark(cart: carts.Cart, game: Game) -> Text {
  match cart.activity {
    :working => if game.hay.loaded.has(cart.farm) { "o▲" } else { "o=" }
    :waiting => "o?"
    :fleeing => "o!"
    :frightened => "*!"
  }
}

fn sill_mark(sill: Sill, game: Game) -> Text {
  water = game.glasses.water_at(sill) else return "⌂{sill.key}"
  if game.tracker.is_rippling(sill) and 0 < game.today.ticks < 1200 { return "≈{sill.key}" }
  if water == 0 { return "×{sill.key}" }
  "{"▁▂▃▄▅▆▇".char_list()[(water - 1) * 7 / 1200]}{sill.key}"
}

// The uppermost thing that stands on a cell.
fn thing_on(cell: Cell, game: Game) -> Text? {
  if cell == game.carrier.cell { return "@ " }
  if game.carts.last_where(cart => cart.cell == cell) is some(cart) { return cart_mark(cart, game) }
  if game.hay.stacks.has(cell) { return "▲ " }
  if game.hay.ruins.has(cell) { return "__" }
  if game.carts.any(cart => cart.farm.field().has(cell)) { return ",," }
  if cell == valley.barn { return "▟▙" }
  if cell == valley.well { return "()" }
  sill_mark(try Sill.all.first_where(sill => sill.cell == cell and game.is_built(sill)), game)
}

fn expected_mark(cell: Cell, game: Game, pattern: Str?) -> Text {
  if thing_on(cell, game) is some(mark) { return mark }
  ground = match cell.ground() {
    :meadow => return pattern else "· "
    :pond => '~'
    :woods | :building => '♣'
  }

  "{ground}{pattern.map(text => text.char_list()[1]) else ground}"
}

test "the map shows the barn, the well and the sills" {
  var player = Player.new()
  expect player.sees("▟▙") and player.sees("()") and player.sees("⌂a")
}

test "only the farms that have been cleared are on the map" {
  var player = Player.new()
  expect player.look().text().count("⌂") == 6 and player.look().text().count("o?") == 2
  hidden = player.state.game.carts.count(cart => player.state.game.hay.stacks.has(cart.cell))
  in_legend = 1
  expect player.look().text().count("▲ ") == 6 - hidden + in_legend
}

test "the highlighted cells are the clerk's patch" {
  var player = Player.new()
  expect player.sees("Could be anywhere!")
  player.press("abc ")
  player.wait(7s)
  patch = player.state.game.tracker.report.warning.patch
  expect player.sees("Patch of {patch.size()} cell") and player.sees("+0 ±70 ms")
  screen = player.screen()
  for cell in valley.all_cells {
    expect (screen.paper(cell) == :numbered(inks.Paper.patch.color)) == patch.has(cell)
  }
}

test "the map shows the patch, a margin two cells deep, and all that stands in the valley" {
  set_time_limit(120s)
  var seen = Set<Text>()
  watch_week(4, (state, screen) => {
    (in_patch, in_margin) = (screen.legend("patch"), screen.legend("margin"))
    fog = screen.legend("cart").paper()
    expect (in_patch.mark, in_margin.mark) == ("▒▒", "░░")
    expect Set.of([in_patch.paper(), in_margin.paper(), fog]).size == 3

    patch = state.game.tracker.report.warning.patch.cells()
    for cell in valley.all_cells {
      (pattern, paper): (Str?, tui.Color) = if patch.has(cell) {
        ("▒▒", in_patch.paper())
      } else if patch.any(
        other => (other.x - cell.x).abs() <= 2 and (other.y - cell.y).abs() <= 2
      ) {
        ("░░", in_margin.paper())
      } else {
        (none, fog)
      }

      expect screen.paper(cell) == paper
      expect screen.mark(cell) == expected_mark(cell, state.game, pattern)
      seen.add(screen.mark(cell))
    }

    expect screen.rows.all(row => row.all(glyph => glyph.style.color != glyph.style.background))
  })

  for mark in ["▒▒", "░░", "· ", "♣▒", "~░", "__", "o=", "o▲", "o?", "o!", "*!", "≈b", "×b"] {
    expect seen.has(mark)
  }
}

test "a sill's color tells a rippling, fresh, low or dry glass, and a planned or sunny house" {
  set_time_limit(120s)
  var seen = Set<Ink>()
  watch_week(4, (state, screen) => {
    game = state.game
    for sill in Sill.all.filter(sill => game.is_built(sill)) {
      ink: Ink = match game.glasses.water_at(sill) {
        none if game.carrier.errands.has(:fill(sill)) => :carrier
        none => if game.is_sunny(sill) { :hay } else { :strong }
        some(_) if game.tracker.is_rippling(sill) => :ripple
        some(0) => :alarm
        some(water) => if water <= 400 { :low_water } else { :water }
      }

      expect screen.style(sill.cell).color == :numbered(ink.color)
      seen.add(ink)
    }
  })

  expect seen.size == 7
}

test "the survey's map shows each cell's grade for the planned glasses, as its key says" {
  var player = Player.new()
  player.press("abcAd\t")
  survey = Survey.new(glasses_on([:chapel, :inn, :smithy]))
  screen = player.screen()
  expect screen.section("SURVEY")[3..]
    == ["++ up to 20 cells", "+  up to 40 cells", "-  up to 100 cells", "   more than that"]

  papers = screen.grade_key().map(sample => sample.paper())
  expect Set.of(papers).size == 4
  for cell in valley.all_cells {
    at = Int(survey.grade(cell))
    expect screen.paper(cell) == papers[at]
    expect screen.mark(cell)
      == (thing_on(cell, player.state.game) else ["++", "+ ", "- ", "  "][at])
  }
}

test "the survey ignores a bell that's sounding" {
  var player = Player.new(seed: 5)
  player.press("bkj\t")
  planned = player.screen().papers()
  player.press("rj ")
  player.finish_all_errands()
  player.press("\t")
  expect player.sees("♪j") and player.screen().papers() == planned
}

test "the survey's legend leaves out the patch and the margin" {
  var player = Player.new()
  scenery = "▲  hay  o= cart  ▇a glass  ▟▙ barn  () well  @  you  ♪ bell"
  expect player.screen().legend_line().trim_end() == "▒▒ patch  ░░ margin  {scenery}"
  player.press("\t")
  expect player.screen().legend_line().trim_end() == scenery
}

test "each evening's map shows the trail and the flattened hay, and all that its legend lists" {
  set_time_limit(120s)
  var player = Player.new(seed: each(1, 4, 60)), seen = Set<Text>()
  for _ in 0..7 {
    player.press("abc ")
    player.play_until_evening()
    screen = player.screen()
    game = player.state.game
    feet = game.footprints()
    expect feet.size >= 30
    expect screen.legend("footprint").mark == "●:" and screen.legend("giant").mark == "Zz"
    for cell in valley.all_cells {
      expect (screen.paper(cell) == screen.legend("footprint").paper()) == feet.has(cell)
      expect screen.mark(cell)
        == if cell == feet.last() {
          "Zz"
        } else if feet.has(cell) {
          if game.hay.ruins.has(cell) { "__" } else { "●:" }
        } else {
          expected_mark(cell, game, none)
        }

      seen.add(screen.mark(cell))
    }

    player.press("\r")
  }

  for (tile, _, _) in trail_legend { expect seen.has(tile.text) }
}

test "a flattened stack shows on the trail, unless he's asleep on it" {
  var player = Player.new(seed: 60)
  player.press("abc ")
  player.play_until_evening()
  (bed, ruin) = (Cell { x: 15, y: 1 }, Cell { x: 15, y: 2 })
  expect player.state.game.hay.ruins == Set.of([bed, ruin])

  screen = player.screen()
  expect screen.mark(bed) == "Zz" and screen.mark(ruin) == "__"
  expect screen.paper(ruin) == screen.legend("footprint").paper()
  for foot in player.state.game.footprints() {
    expect foot == bed or foot == ruin or screen.mark(foot) == "●:"
  }

  expect screen.section("TODAY")[1..].map(line => line.words().last()?.to_int()) == [2, 8, 0, 0, 62]
}

test "a glass that's rippling as evening falls shows its level until the next day starts" {
  var player = Player.new(seed: 5)
  player.press("abc ")
  player.play_until_evening()

  // The evening, the morning, and the morning's survey and list of bells.
  player.press(each("", "\r", "\r\t", "\rr"))
  game = copy player.state.game
  screen = player.screen()
  for sill in [Sill.bakery, :chapel, :inn] {
    expect game.tracker.is_rippling(sill) and screen.mark(sill.cell) == "▁{sill.key}"
    expect screen.style(sill.cell).color == :numbered(Ink.low_water.color)
  }
}

test "a ripple goes on once the next day starts, and stays through a pause" {
  var player = Player.new(seed: 5)
  player.press("abc ")
  player.play_until_evening()
  player.press("\r ")
  player.wait(50ms)
  player.press(each("", " ", "\t"))
  expect player.screen().mark(Sill.inn.cell) == "≈c"
}

test "a house is marked for the 8 seconds that its bell sounds, with a glass or without" {
  var player = Player.new()
  player.press(each("rd ", "drd "))
  while not player.state.game.carrier.errands.is_empty() {
    expect not player.sees("♪d")
    player.wait(50ms)
  }

  // The bell was rung as the last tick began. A pause takes none of its time.
  player.press("\t")
  player.wait(9s)
  expect player.screen().mark(Sill.smithy.cell) == "♪d"
  player.press(" ")
  player.wait(7900ms)
  screen = player.screen()
  expect valley.all_cells.filter(cell => screen.mark(cell).contains("♪")) == [Sill.smithy.cell]
  player.wait(50ms)
  expect not player.sees("♪d")
}

test "a bell falls silent at evening, and doesn't sound in the morning" {
  var player = Player.new()
  player.press(" ")
  player.skip_ticks(1150)
  player.press("rd")
  player.wait(2450ms)
  expect player.sees("♪d")
  player.wait(50ms)
  expect player.sees("TODAY") and not player.sees("♪d")
  player.press("\r")
  expect player.sees("Tuesday") and not player.sees("♪d")
}

fn can_be_seen(ink: Ink, paper: Paper, palette: colors.ColorSupport) -> Bool {
  var pane = tui.Pane.new(2, 1, 0)
  _ = pane.push(tui.format_runs([tui.Run { text: "x", style: ink.on(paper) }], palette))
  style = pane.row(0)[0].style
  style.color != style.background
}

test "every ink shows on each paper that it can meet, with 256 colors or 16" {
  palette = each(colors.ColorSupport.ansi256, :ansi16)
  shadings = Grade.all.map(grade => grade_shading(grade)) + [patch_shading, margin_shading]

  // Each of these inks keeps to its own paper, and the rest may be drawn on any.
  var pairs: List<(Ink, Paper)> = [(:grass, :fog), (:faint, :page)]
  pairs += shadings.map(shade => (shade.pattern.ink, shade.paper))
  others = Ink.all.filter(ink => not pairs.any(pair => pair.0 == ink))
  for paper in shadings.map(shade => shade.paper) + [:fog, :page] {
    pairs += others.map(ink => (ink, paper))
  }

  // The trail covers whatever stood there, except flattened hay.
  for tile in [footprint_tile, giant_tile, ruin_tile] { pairs.push((tile.ink, :trail)) }
  expect pairs.filter(((ink, paper)) => not can_be_seen(ink, paper, palette)) == []
}

// `!`, which puts an errand first.
import random
import ../app { keys_for }
import ../carrier { Errand }
import ../player { Player }
import ../valley { Sill }

fn Player.sills_with_glass(self) -> List<Sill> {
  Sill.all.filter(sill => @state.game.glasses.water_at(sill) is not none)
}

fn Player.has_just_filled(self, sill: Sill) -> Bool { @state.game.glasses.water_at(sill) == 1200 }

test "a ring that's put first is rung before any glass is set" {
  var player = Player.new(seed: 5)
  player.press("abrj!")
  expect player.screen().section("YOUR ERRANDS")[1..]
    == ["Ring bell at j Juniper", "then a b", "1 ring left today"]

  player.wait(1s)
  expect player.state.stage is :morning and player.state.game.tracker.now == 0
  player.press(" ")
  player.finish_errand()
  expect player.sees("♪j") and player.sills_with_glass() == []
  player.finish_errand()
  expect player.sills_with_glass() == [:bakery]
  player.finish_errand()
  expect player.sills_with_glass() == [:bakery, :chapel]
}

test "Backspace drops whichever errand is last after !" {
  var player = Player.new(seed: 5)
  player.press("abrj!\x7f")
  expect player.errands() == "rj a" and player.sees("1 ring left today")
}

test "each ! moves the errand that's then last, and the survey stays open with the same grades" {
  var player = Player.new(seed: 5)
  player.press("ajk\t")
  survey = copy player.state.survey
  for (first, later) in [("k Kestrel", "a j"), ("j Juniper", "k a"), ("a Bakery", "j k")] {
    player.press("!")
    expect player.screen().section("YOUR ERRANDS")[1..3] == ["Fill {first}", "then {later}"]
    expect player.sees("SURVEY") and player.state.survey == survey
  }
}

test "the survey follows a ! that changes where the glasses end up" {
  var player = Player.with_glasses_set(), twin = Player.with_glasses_set()
  player.press("aA\t")
  without_bakery = copy player.state.survey
  player.press("!")
  twin.press("Aa\t")
  expect player.screen() == twin.screen() and player.state.survey != without_bakery
}

test "! changes nothing and says why, if there are too few errands or one would have no glass" {
  (keys, reason) = each(
    ("", "It takes two or more errands to put the last one first."),
    ("a", "It takes two or more errands to put the last one first."),
    ("aA", "That can't go first. There would be no glass to fetch from a."),
    ("abcAd", "That can't go first. There would be no glass to set at c."),
  )

  var player = Player.new(seed: 5)
  player.press(keys + each("", " ", "  ", "\t"))
  before = player.screen()
  errands = player.errands()
  player.press("!")
  expect player.sees(reason) and player.errands() == errands
  player.press("z")
  expect player.screen() == before
}

test "on the way to the well, the player turns to ring with an empty jug, and then goes on" {
  var player = Player.with_glasses_set()
  player.press("ak")
  player.wait(450ms)
  expect player.sees("Get water for a Bakery")
  player.press("rj!")
  expect player.state.is_running()
  player.finish_errand()
  expect player.sees("♪j") and player.sees("jug ○○○") and player.errands() == "a k"
  player.finish_errand()
  expect player.has_just_filled(:bakery) and player.sees("jug ●●○")
  player.finish_errand()
  expect player.has_just_filled(:kestrel)
}

test "a fetch goes ahead of two refills, and the day stays paused" {
  var player = Player.with_glasses_set()
  player.press(" jkA!")
  expect player.screen().section("YOUR ERRANDS")[1..3] == ["Fetch a Bakery", "then j k"]
  expect player.sees("Paused") and not player.state.is_running()
  player.press(" ")
  player.finish_errand()
  for sill in [Sill.juniper, :kestrel] {
    player.finish_errand()
    expect player.has_just_filled(sill)
  }

  expect player.sills_with_glass() == [:juniper, :kestrel] and player.sees("1 in hand")
}

test "! does nothing in the evening, and the morning has the old order and no ripple" {
  var player = Player.new(seed: 5)
  player.press("abc ")
  player.skip_ticks(1199)
  player.press("ab")
  player.state.tick()
  expect player.state.stage is :evening and player.state.game.tracker.is_rippling(:inn)
  evening = player.screen()
  player.press("!")
  expect player.screen() == evening and not player.sees("! urgent")
  player.press("\r" + each("", "\t"))
  expect player.errands() == "a b" and player.screen().mark(Sill.inn.cell) == "▁c"
}

test "! after an order that's already listed puts that errand first" {
  (keys, errands, rings) = each(
    ("ajkj!", "j a k", "2 rings left"),
    ("ajkj!!", "k j a", "2 rings left"),
    ("abrjkrj!", "rj a b k", "1 ring left"),
    // This ring is refused because there are none left, but it's listed.
    ("rjrkabrk!", "rk rj a b", "0 rings left"),
    // Of two copies, the last moves.
    ("aAabca!", "a a A b c", "2 rings left"),
  )

  var player = Player.new(seed: 5)
  player.press(keys)
  expect player.errands() == errands and player.sees(rings) and player.sees("Plan your errands.")
}

test "! after a refused order moves nothing else, and the screen says why" {
  (keys, errands, reason) = each(
    ("ajka!", "a j k", "That errand is already first."),
    ("aa!", "a", "That errand is already first."),
    ("aa!!", "a", "It takes two or more errands to put the last one first."),
    ("aAbA!", "a A b", "That can't go first. There would be no glass to fetch from a."),
    ("rjrkabrc!", "rj rk a b", "No rings left"),
    ("ajkb!", "a j k", "No glass to spare"),
    ("abe!", "a b", "Nobody lives at e yet"),
    // A fill at b is listed, but that isn't why this one is refused.
    ("abBjkrjb!", "a b B j k rj", "No glass to spare"),
  )

  var player = Player.new(seed: 5)
  player.press(keys)
  expect player.errands() == errands and player.sees(reason)
}

test "! moves nothing if the errand has been done since it was refused, and the day runs on" {
  (keys, order, refusal, errands) =
    each(("ajk", "a", "already on your list", "j k"), ("rdjrk", "rd", "No rings left", "j rk"))

  var player = Player.new(seed: 5)
  player.press(keys + " ")
  player.wait(300ms)
  player.press(order)
  player.finish_errand()
  expect player.sees(refusal)
  player.press("!")
  expect player.errands() == errands and player.sees("That errand has already been done.")
  now = player.state.game.tracker.now
  player.wait(1s)
  expect player.state.game.tracker.now == now + 1000
}

// An order. `is_listed` is true if it was accepted, or repeats an errand on the list.
data Asked { errand: Errand, was_refused: Bool, is_listed: Bool }

fn Player.shows_refusal(edit self) -> Bool {
  line = @screen().prompt()
  ["already", "No glass", "no glass", "No rings", "Nobody"].any(words => line.contains(words))
}

fn Player.ask(edit self, errand: Errand) -> Asked {
  before = copy @state.game.carrier.errands
  @press(keys_for(errand))
  was_refused = @state.game.carrier.errands == before
  is_repeat = @sees("already on your list") or (errand is :ring(_) and before.has(errand))
  Asked { errand, was_refused, is_listed: not was_refused or is_repeat }
}

// Presses `!`, and compares what happens with README.md's rule.
fn Player.hurry_and_check(edit self, asked: Asked?) {
  before = copy @state.game.carrier.errands
  (news, shows_refusal) = (@screen().prompt(), @shows_refusal())
  @press("!")

  var chosen = before.size - 1
  if asked is some(order) and (shows_refusal or not order.was_refused) {
    if not order.is_listed {
      expect @state.game.carrier.errands == before and @screen().prompt() == news
      return
    }

    chosen = before.find_last_where(errand => errand == order.errand) else -1
  }

  if chosen <= 0 or @sees("That can't go first.") {
    expect @state.game.carrier.errands == before and @state.refusal is not none
  } else {
    expect @state.game.carrier.errands == [before[chosen]] + before[..chosen] + before[chosen + 1..]
    expect @state.refusal is none
  }
}

test "whatever is ordered, and however long before, ! hurries the right errand" (seed: Int) {
  set_time_limit(120s)
  var player = Player.new(seed: 5), rng = random.new(seed), asked: Asked? = none
  player.press(" ")
  for _ in 0..120 {
    // With few houses, the same errand is often ordered twice. Nobody lives at Elm.
    sill = [Sill.bakery, :chapel, :juniper, :kestrel, :elm][rng.below(5)]
    match rng.below(12) {
      0..=2 => asked = player.ask(:fill(sill))
      3 | 4 => asked = player.ask(:fetch(sill))
      5 => asked = player.ask(:ring(sill))
      6 => {
        player.press("\x7f")
        asked = none
      }
      7 => player.skip_ticks(rng.below(70))
      else => player.hurry_and_check(asked.take())
    }

    if not player.state.is_running() { return }
  }
}

test "a listed ring is hurried from the survey, which comes back with the same map" {
  var player = Player.new(seed: 5)
  player.press("abrjk\t")
  before = player.screen()
  player.press("rJ!")
  expect player.errands() == "rj a b k" and player.sees("SURVEY") and player.sees("1 ring left")
  expect player.screen().map_glyphs() == before.map_glyphs()
}

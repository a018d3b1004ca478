// The two lines below the map, which say what has happened and what the player could do about it.
import ./app { App }
import ./carts { Activity }
import ./game { Game }
import ./glasses
import ./inks { Ink }
import ./valley { Sill }
import ./week

pub const quit_question = "Press q again to give up this week, or any other key to stay."

pub data Line { text: Text, ink: Ink = :plain }

pub fn lines(state: App) -> [Line; 2] {
  game = state.game
  (first, second) = match state.stage {
    :morning => (morning_news(game), prompt("Plan your errands. Space starts the day."))
    :working => (cart_news(game), glass_news(game))
    :paused => (cart_news(game), prompt("Paused. You can still plan errands. Space goes on."))
    :evening if game.is_over() => (
      Line { text: week.verdict(game.tally().delivered), ink: :hay },
      prompt("That was week number {state.seed}. Press n for a new one."),
    )
    :evening => (
      Line { text: "The fog lifts. Here are the giant's footprints, and where he fell asleep." },
      prompt("Press Enter to go to bed."),
    )
  }

  if state.interruption == :confirm_quit { return [first, prompt(quit_question)] }
  if state.interruption == :choose_bell {
    return [first, prompt("Which bell should draw the giant? Press its house's letter.")]
  }

  if state.refusal is some(refusal) { return [first, Line { text: refusal.reason, ink: :alarm }] }
  [first, second]
}

fn prompt(take text: Text) -> Line { Line { text, ink: :notice } }

fn morning_news(game: Game) -> Line {
  day = game.today.day
  if day is :monday {
    return Line { text: "Press the letters of three houses, to set a glass on each windowsill." }
  }

  newest = (game.carts.last() else panic("Monday has farms")).farm.sill
  gift = if day.new_glasses > 0 { " The glassblower has sent a new glass!" } else { "" }
  Line { text: "{newest.title} Farm ({newest.key}) has been cleared.{gift}" }
}

fn cart_news(game: Game) -> Line {
  if game.carts.first_where(cart => cart.activity is :frightened) is some(cart) {
    return Line {
      text: "THUD! The giant has surprised {cart.farm.sill.title}'s cart.",
      ink: :alarm,
    }
  }

  parts = [
    (Activity.working, "at work"),
    (:fleeing, "called away"),
    (:waiting, "waiting"),
  ].filter_map(((activity, words)) => {
    count = game.carts.count(cart => cart.activity == activity)
    if count > 0 { "{count} {words}" } else { none }
  })

  Line { text: "Carts: {parts.join(", ")}." }
}

fn glass_news(game: Game) -> Line {
  planned = game.carrier.planned(game.glasses)
  if Sill.all.first_where(sill => planned.water_at(sill) == 0) is some(sill) {
    return Line {
      text: "The glass at {sill.key} is dry. Press {sill.key} to refill it.",
      ink: :alarm,
    }
  }

  if Sill.all.first_where(sill => planned.error_at(sill) == glasses.low_error) is some(sill) {
    return prompt("The glass at {sill.key} is low, and its times are vaguer.")
  }

  if planned.in_hand > 0 {
    return prompt("You have a glass to spare. Press a house's letter to set it there.")
  }

  Line { text: "" }
}

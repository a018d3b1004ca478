// What each key does, and the state that belongs to the screen and not to the valley.
import extra/tui { Key }
import ./carrier { Choice, Errand, Obstacle, Refusal }
import ./game { Game }
import ./survey { Survey }
import ./tremors { Millis }
import ./valley { Sill }

// A refusal takes the place of the news about the glasses, so it mustn't stay for long.
const refusal_millis = 3000

// The clock runs only while `:working`. Errands can be planned in the morning or during a pause.
pub type Stage = morning | working | paused | evening

// Something that takes the next key, and stops the clock until then.
pub type Interruption = help | confirm_quit | choose_bell

// An order that was refused because that errand is already on the list, or for some other reason.
type RefusedOrder = repeat(Errand) | other

// Why a key did nothing. It shows until the next key without a modifier, until the day's clock
// reaches `ends_at`, or until evening.
pub type ShownRefusal {
  pub readonly reason: Text,
  ends_at: Millis,
  // The order that `!` concerns. The very next key takes it, even one with a modifier.
  order: RefusedOrder?,
}

pub type App {
  pub readonly seed: Int,
  pub readonly game: Game,
  pub readonly stage: Stage = :morning,
  pub readonly interruption: Interruption? = none,
  // While the survey is open, it's of the glasses as they'll stand once the errands are done.
  pub readonly survey: Survey? = none,
  pub readonly refusal: ShownRefusal? = none,
  pub readonly has_quit: Bool = false,
}

pub fn App.new(seed: Int) -> App { App.of(seed, Game.new(seed)) }

pub fn App.of(seed: Int, take game: Game) -> App { App { seed, game, interruption: :help } }

pub fn App.is_running(self) -> Bool { @stage is :working and @interruption is none }

// Whether the keys for errands work on the screen that's showing.
pub fn App.takes_errands(self) -> Bool { @stage is not :evening and @interruption is none }

pub fn App.tick(edit self) {
  if not @is_running() { return }
  @game.tick()
  if @game.is_evening() { @stage = :evening }
  if @refusal is some(refusal) and (@game.tracker.now >= refusal.ends_at or @stage is :evening) {
    @refusal = none
  }
}

pub fn App.press(edit self, key: Key) {
  // `!` answers a refusal, where every other key just clears it.
  if key == :char('!') and @takes_errands() { return @hurry() }

  @refusal = none
  interruption = @interruption.take()
  if key == :char('q') {
    // q is next to a, so it has to be pressed twice if there's a week to lose.
    is_under_way = @game.tracker.now > 0 and not @game.is_over()
    @has_quit = interruption == :confirm_quit or not is_under_way
    @interruption = :confirm_quit
  } else if interruption is none {
    @play(key)
  } else if interruption == :choose_bell
      and key is :char(letter)
      and sill_for(letter) is some(house) {
    @order(:ring(house))
  }
}

// A key with a modifier means nothing to the game, but it still counts as the next key.
pub fn App.press_with_modifier(edit self) {
  _ = @take_refused_order()
  @interruption = none
}

fn App.play(edit self, key: Key) {
  var shows_survey = @survey is not none
  match key {
    :char('?') => @interruption = :help
    :char('n') if @game.is_over() => self = App { ..App.new(@seed +% 1), interruption: none }
    // Evening can fall between two keys, so only Enter dismisses it.
    :enter if @stage is :evening => @leave_evening()
    _ if @stage is :evening => {}
    :char(' ') => @stage = if @stage is :working { :paused } else { :working }
    :tab => {
      shows_survey = not shows_survey
      if @stage is :working { @stage = :paused }
    }
    :backspace => @game.drop_last_errand()
    :char('r') => @interruption = :choose_bell
    :char(letter) => if errand_for(letter) is some(errand) { @order(errand) }
    else => {}
  }

  // The survey hides the patch, so it closes when the clock starts.
  @survey = if shows_survey and @stage is not :working { @survey_of_plan() } else { none }
}

fn App.survey_of_plan(self) -> Survey { Survey.new(@game.carrier.planned(@game.glasses)) }

fn App.leave_evening(edit self) {
  if @game.is_over() { return }
  @game.sleep()
  @stage = :morning
}

fn sill_for(letter: Char) -> Sill? {
  Sill.all.first_where(sill => sill.key == letter.lower_ascii())
}

fn errand_for(letter: Char) -> Errand? {
  sill = try sill_for(letter)
  if letter == sill.key { :fill(sill) } else { :fetch(sill) }
}

// The keys that order this errand.
pub fn keys_for(errand: Errand) -> Text {
  match errand {
    :fill(sill) => "{sill.key}"
    :fetch(sill) => "{sill.key.upper_ascii()}"
    :ring(sill) => "r{sill.key}"
  }
}

fn App.order(edit self, errand: Errand) {
  @game.order(errand) catch refusal {
    // A ring that's listed may be refused as one too many, and not as a repeat.
    is_repeat =
      refusal is :already_planned or (errand is :ring(_) and @game.carrier.errands.has(errand))
    @refuse(explain(refusal, errand.sill()), if is_repeat { :repeat(errand) } else { :other })
  }
}

fn App.hurry(edit self) {
  choice: Choice = match @take_refused_order() {
    none => :last
    some(:repeat(errand)) => :last_copy_of(errand)
    // There's nothing to hurry, and the refusal stays to say why.
    some(:other) => return
  }

  @refusal = none
  @game.put_errand_first(choice) catch obstacle { @refuse(explain_obstacle(obstacle), order: none) }
  if @survey is not none { @survey = @survey_of_plan() }
}

fn App.refuse(edit self, take reason: Text, order: RefusedOrder?) {
  @refusal = ShownRefusal { reason, ends_at: @game.tracker.now + refusal_millis, order }
}

// This leaves the refusal showing.
fn App.take_refused_order(edit self) -> RefusedOrder? {
  if edit @refusal is some(refusal) { refusal.order.take() } else { none }
}

fn explain(refusal: Refusal, sill: Sill) -> Text {
  match refusal {
    :not_built => "Nobody lives at {sill.key} yet."
    :already_planned => "That errand is already on your list."
    :none_in_hand => "No glass to spare. Fetch one first, with Shift and its sill's letter."
    :nothing_to_fetch => "There will be no glass to fetch from {sill.key}."
    :no_rings_left => "No rings left. A day allows two, counting those on your list."
    :already_rung => "The bell at {sill.key} has already been rung today."
  }
}

fn explain_obstacle(obstacle: Obstacle) -> Text {
  match obstacle {
    :too_few_errands => "It takes two or more errands to put the last one first."
    :not_listed => "That errand has already been done."
    :already_first => "That errand is already first."
    :no_glass_for(errand) => {
      purpose = if errand is :fetch(_) { "fetch from" } else { "set at" }
      "That can't go first. There would be no glass to {purpose} {errand.sill().key}."
    }
  }
}

// This is never called. Its claim is that `!` straight after an order, on any screen that takes
// one, either moves nothing or puts that very errand first. It adds and drops none, and the others
// keep their order.
pub fn hurries_only_what_was_ordered(take state: App, letter: Char) -> ProofOnly<Bool> {
  claim result

  house = sill_for(letter) else return proof_only(true)
  glass_errand: Errand = if letter == house.key { :fill(house) } else { :fetch(house) }
  ordered: Errand = match state.interruption {
    none if state.stage is not :evening => glass_errand
    some(:choose_bell) => :ring(house)
    else => return proof_only(true)
  }

  state.press(:char(letter))
  before = copy state.game.carrier.errands
  state.press(:char('!'))
  after = state.game.carrier.errands
  proof_only(
    after == before or any at in 0..before.size {
      before[at] == ordered and after == [ordered] + before[..at] + before[at + 1..]
    }
  )
}

// The state of the interface, and what the player can do to it.
import io
import ./game { Attempt, Game }
import ./town { Direction }

// A replay runs from tick 0 to this one, and then waits.
pub const last_tick = 8

pub type Tick = Int where 0 <= it <= last_tick

pub type Screen =
  | help
  | street
  | replay(Attempt, Tick)
  | inspector(number: Size, scroll: Size)
  | menu
  | finish
  | talk

// `latest` is what came of the last direction that was pressed, and `best` is the lowest score of
// the earlier trips that were finished on this day. `store_failure` is why a season had to stop.
pub data App {
  game: Game,
  screen: Screen = :help,
  latest: game.Result? = none,
  best: Int? = none,
  store_failure: io.Error? = none,
}

pub fn App.step(edit self, direction: Direction) {
  // An attempt always opens its own replay, and nothing else leaves the screen that you're on.
  claim if @game.attempts.size > (old @game).attempts.size {
    @screen is :replay(attempt, 0) and attempt == @game.attempts.last()
  } else {
    @screen == old @screen
  }

  result = @game.step(direction)
  @latest = result
  if result is :attempted(attempt) { @screen = :replay(attempt, 0) }
}

pub fn App.carry_on(edit self) {
  @screen = if @game.is_over() { :finish } else { :street }
}

pub fn App.can_restart(self) -> Bool { not @game.is_season() }

// A season's days can't be skipped.
pub fn App.can_go_to_next_day(self) -> Bool {
  not @game.is_season() or (@screen is :finish and @game.can_start_next_day())
}

pub fn App.restart(edit self) {
  require @can_restart()

  if @game.is_over() and not (@best is some(best) and best <= @game.score()) {
    @best = @game.score()
  }

  self = App { game: Game.new(@game.day), screen: :street, best: @best }
}

// After the last day comes day 0.
pub fn App.next_day(edit self) {
  require @can_go_to_next_day()

  if @game.is_season() {
    @game.next_day()
    (@screen, @latest) = (:talk, none)
  } else {
    self = App { game: Game.new(@game.day +% 1), screen: :street }
  }
}

// Opens the notebook behind your latest attempt, if you've made one.
pub fn App.inspect(edit self) {
  attempts = @game.attempt_count()
  if attempts > 0 { @screen = :inspector(attempts - 1, 0) }
}

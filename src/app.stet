// The state of the interface, and what the player can do to it.
import ./game { Attempt, Game }
import ./town { Direction }

// A replay runs from tick 0 to this one, and then waits.
pub const last_tick = 8

pub type Tick = Int where 0 <= it <= last_tick

pub type Screen = street | replay(Attempt, Tick) | inspector(number: Size, scroll: Size)

// `latest` is what came of the last direction that was pressed.
pub data App { game: Game, screen: Screen = :street, latest: game.Result? = none }

pub fn App.new(day: Int) -> App { App { game: Game.new(day) } }

pub fn App.step(edit self, direction: Direction) {
  result = @game.step(direction)
  @latest = result
  if result is :attempted(attempt) { @screen = :replay(attempt, 0) }
}

pub fn App.carry_on(edit self) { @screen = :street }

// Opens the notebook behind your latest attempt, if you've made one.
pub fn App.inspect(edit self) {
  if not @game.attempts.is_empty() { @screen = :inspector(@game.attempts.size - 1, 0) }
}

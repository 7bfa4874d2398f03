// The state of the interface, and what the player can do to it.
import ./game { Game }
import ./town { Direction }

// `latest` is what came of the last direction that was pressed.
pub data App { game: Game, latest: game.Result? = none }

pub fn App.new(day: Int) -> App { App { game: Game.new(day) } }

pub fn App.step(edit self, direction: Direction) { @latest = @game.step(direction) }

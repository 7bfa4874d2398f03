// feints [--day N] [--season FILE]
//
// They Know Your Feints: dribble across town, past keepers who study your steps.
import cli
import io
import terminal { NoTerminal }
import ./app { App }
import ./full_screen
import ./game { Day, Game }
import ./open_season { Drawer, OpenSeason }
import ./season_file

// Dribble across town, past keepers who study your steps.
data Options {
  day: Day?,          // which lineup of keepers to face, instead of a random one
  season: cli.File?,  // carry on the five-day season in FILE, or start one there
}

Options is cli.Cli { day as "--day N", season as "--season FILE" }

// A random day is one of the first few, so that its number is easy to pass on.
const random_days = 9999

// A season that's already there is opened first, so its faults are reported with no terminal too.
fn open_file(path: Path, asked_day: Day?, any_day: Day) -> (season_file.SeasonFile, Game) {
  // A start that can't be played mustn't leave a new season behind.
  if io.stat(path) is none { full_screen.check_terminal() }
  season_file.open(path, asked_day, any_day)
}

// Returns the exit status.
fn play(take game: Game, store: concurrent fn(Game) fails io.Error) -> u8 {
  var app = App { game }
  ending = full_screen.run(edit app, store) catch e {
    return io.report(1, "feints: can't use the terminal: {e}")
  }

  if app.store_failure is some(e) { return io.report(1, "feints: can't store the season: {e}") }
  match ending {
    :quit => 0
    :interrupted => 130  // as a shell reports Ctrl-C
  }
}

pub fn main() -> u8 {
  options = cli.read<Options>("feints") catch e { return cli.report(e) }
  any_day = Day(1 + Random.below(random_days))
  name = options.season else return play(Game.new(options.day else any_day), _ => {})
  (file, game) = open_file(name.path(), options.day, any_day) catch e {
    return match e {
      season_file.Refusal(reason) => io.report(1, "feints: {name}: {reason}")
      io.Error(failure) => io.report(1, "feints: can't open the season: {failure}")
      NoTerminal(failure) => io.report(1, "feints: can't use the terminal: {failure}")
    }
  }

  with OpenSeason = Drawer { file } { play(game, moved => open_season.store_move(moved)) }
}

// feints [--day N] [--season FILE]
//
// They Know Your Feints: dribble across town, past keepers who study your steps.
import cli
import io
import terminal { NoTerminal }
import ./app { App }
import ./full_screen
import ./game { Day, Game }
import ./open_season { Drawer, OpenSeason }
import ./season_file

// Dribble across town, past keepers who study your steps.
data Options {
  day: Day?,          // which lineup of keepers to face, instead of a random one
  season: cli.File?,  // carry on the five-day season in FILE, or start one there
}

Options is cli.Cli { day as "--day N", season as "--season FILE" }

// A random day is one of the first few, so that its number is easy to pass on.
const random_days = 9999

pub fn main() -> u8 {
  options = cli.read<Options>("feints") catch e { return cli.report(e) }
  start(options) catch e { io.report(1, "feints: can't use the terminal: {e}") }
}

// Returns the exit status. It reports a season's faults itself, and fails only with the terminal's.
fn start(options: Options) -> u8 {
  any_day = Day(1 + Random.below(random_days))
  name = options.season else return play(Game.new(options.day else any_day), _ => {})

  // A start that can't be played mustn't leave a new season behind. One that's already there is
  // opened unchecked, so that its own faults are reported with no terminal too.
  (file, game) = season_file.open(name.path(), options.day, any_day, before_creating: () => {
    full_screen.check_terminal()
  }) catch e {
    match e {
      season_file.Refusal(reason) => return io.report(1, "feints: {name}: {reason}")
      io.Error(failure) => return io.report(1, "feints: can't open the season: {failure}")
      NoTerminal(failure) => fail failure
    }
  }

  with OpenSeason = Drawer { file } { play(game, moved => open_season.store_move(moved)) }
}

// Returns the exit status.
fn play(take game: Game, store: concurrent fn(Game) fails io.Error) -> u8 {
  var app = App { game }
  ending = full_screen.run(edit app, store)
  if app.store_failure is some(e) { return io.report(1, "feints: can't store the season: {e}") }
  match ending {
    :quit => 0
    :interrupted => 130  // as a shell reports Ctrl-C
  }
}

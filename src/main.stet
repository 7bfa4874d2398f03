// feints [--day N] [--season FILE]
//
// They Know Your Feints: dribble across town, past keepers who study your steps.
import cli
import io
import screen_io { ScreenIo }
import terminal { NoTerminal }
import unix { Terminal }
import extra/term_ui as ui
import ./app { App }
import ./game { Day, Game }
import ./season_file { SeasonFile }
import ./view

// Dribble across town, past keepers who study your steps.
data Options {
  day: Day?,          // which lineup of keepers to face, instead of a random one
  season: cli.File?,  // carry on the five-day season in FILE, or start one there
}

Options is cli.Cli { day as "--day N", season as "--season FILE" }

// The view runs as a task, so it reaches the season's file through a port. A port's methods can't
// wait for the disk, so the file is taken out for each move.
shared port OpenSeason = Drawer { take_out, put_back }

type Drawer { file: SeasonFile? }

fn Drawer.take_out(edit self) -> SeasonFile? { @file.take() }

fn Drawer.put_back(edit self, take file: SeasonFile) { @file = file }

fn store_move(game: Game) {
  var file = OpenSeason.take_out() else panic("the game ends at the first move that isn't stored")
  file.store_move(game)
  OpenSeason.put_back(file)
}

// A random day is one of the first few, so that its number is easy to pass on.
const random_days = 9999

// How long the program has to finish after a signal such as SIGTERM.
const time_to_stop = 5s

// Takes over the terminal, runs the view until it ends, and then puts the terminal back.
fn run_on_screen(edit app: App, store: concurrent fn(Game) fails io.Error) -> ui.Ending {
  (ending, received) = terminal.full_screen(time_to_stop, screen => with ScreenIo = screen.io() {
    ui.run(
      edit app,
      ui.Options { uses_mouse: false },
      (edit draft, edit provider) => with ui.View = edit provider { view.show(edit draft, store) },
    )
  })

  // If a signal stopped the program, it exits by that signal once main has returned.
  if received is some(signal) { Signals.exit_with_signal(signal) }
  ending
}

// Fails if `run_on_screen` couldn't take over the terminal, but draws nothing.
fn check_terminal() {
  if not (Terminal.is_terminal(:input) and Terminal.is_terminal(:output)) { fail NoTerminal {} }

  // A job that's stranded in the background has a terminal, but can't have its keys.
  :done(usual_mode) = Terminal.set_input_mode(:raw) else fail NoTerminal {}
  :done(_) = Terminal.set_input_mode(usual_mode) else fail NoTerminal {}
}

// A season that's already there is opened first, so its faults are reported with no terminal too.
fn open_season(path: Path, asked_day: Day?, any_day: Day) -> (SeasonFile, Game) {
  // A start that can't be played mustn't leave a new season behind.
  if io.stat(path) is none { check_terminal() }
  season_file.open(path, asked_day, any_day)
}

// Returns the exit status.
fn play(take game: Game, store: concurrent fn(Game) fails io.Error) -> u8 {
  var app = App { game }
  ending = run_on_screen(edit app, store) catch e {
    return io.report(1, "feints: can't use the terminal: {e}")
  }

  if app.store_failure is some(e) { return io.report(1, "feints: can't store the season: {e}") }
  match ending {
    :quit => 0
    :interrupted => 130  // as a shell reports Ctrl-C
  }
}

pub fn main() -> u8 {
  options = cli.read<Options>("feints") catch e { return cli.report(e) }
  any_day = Day(1 + Random.below(random_days))
  name = options.season else return play(Game.new(options.day else any_day), _ => {})
  (file, game) = open_season(name.path(), options.day, any_day) catch e {
    return match e {
      season_file.Refusal(reason) => io.report(1, "feints: {name}: {reason}")
      io.Error(failure) => io.report(1, "feints: can't open the season: {failure}")
      NoTerminal(failure) => io.report(1, "feints: can't use the terminal: {failure}")
    }
  }

  with OpenSeason = Drawer { file } { play(game, moved => store_move(moved)) }
}

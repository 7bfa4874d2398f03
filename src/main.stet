// feints [--day N]
//
// They Know Your Feints: dribble across town, past keepers who study your steps.
import cli
import io
import screen_io { ScreenIo }
import terminal
import extra/term_ui as ui
import ./app { App }
import ./game { Day }
import ./view

// Dribble across town, past keepers who study your steps.
data Options {
  day: Day?,  // which lineup of keepers to face, instead of a random one
}

Options is cli.Cli { day as "--day N" }

// A random day is one of the first few, so that its number is easy to pass on.
const random_days = 9999

// How long the program has to finish after a signal such as SIGTERM.
const time_to_stop = 5s

// Takes over the terminal, runs the view until it ends, and then puts the terminal back.
fn run_on_screen(edit app: App) -> ui.Ending {
  (ending, received) = terminal.full_screen(time_to_stop, screen => with ScreenIo = screen.io() {
    ui.run(
      edit app,
      ui.Options { uses_mouse: false },
      (edit draft, edit provider) => with ui.View = edit provider { view.show(edit draft) },
    )
  })

  // If a signal stopped the program, it exits by that signal once main has returned.
  if received is some(signal) { Signals.exit_with_signal(signal) }
  ending
}

fn main() -> u8 {
  options = cli.read<Options>("feints") catch e { return cli.report(e) }
  var app = App.new(options.day else Day(1 + Random.below(random_days)))
  ending = run_on_screen(edit app) catch e {
    return io.report(1, "feints: can't use the terminal: {e}")
  }

  match ending {
    :quit => 0
    :interrupted => 130  // as a shell reports Ctrl-C
  }
}

// Takes over the terminal for the view.
import io
import screen_io { ScreenIo }
import terminal { NoTerminal }
import unix { Terminal }
import extra/term_ui as ui
import ./app { App }
import ./game { Game }
import ./view

// How long the program has to finish after a signal such as SIGTERM.
const time_to_stop = 5s

// Takes over the terminal, runs the view until it ends, and then puts the terminal back.
pub fn run(edit app: App, store: concurrent fn(Game) fails io.Error) -> ui.Ending {
  (ending, received) = terminal.full_screen(time_to_stop, screen => with ScreenIo = screen.io() {
    ui.run(
      edit app,
      ui.Options { uses_mouse: false },
      (edit draft, edit provider) => with ui.View = edit provider { view.show(edit draft, store) },
    )
  })

  // If a signal stopped the program, it exits by that signal once main has returned.
  if received is some(signal) { Signals.exit_with_signal(signal) }
  ending
}

// Fails if `run` couldn't take over the terminal, but draws nothing.
pub fn check_terminal() {
  if not (Terminal.is_terminal(:input) and Terminal.is_terminal(:output)) { fail NoTerminal {} }

  // A job that's stranded in the background has a terminal, but can't have its keys.
  :done(usual_mode) = Terminal.set_input_mode(:raw) else fail NoTerminal {}
  :done(_) = Terminal.set_input_mode(usual_mode) else fail NoTerminal {}
}

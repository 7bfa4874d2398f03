// Runs the real main as a process on a simulated machine, types at it and reads its screen.
import extra/tui
import server/scenarios { HostProcess, becomes_true, start_command }
import ../cast { Keeper }
import ./walks { skipping_replays }

pub fn screen(process: HostProcess) -> Text {
  var pane = tui.Pane.new(80, 24, 0)
  _ = pane.push(process.terminal_output().bytes)
  pane.frame(0).text()
}

// Types the keys, and returns the screen once it shows the text.
pub fn press(process: HostProcess, keys: Str, expected: Str) -> Text {
  process.type_text(keys)
  expect becomes_true(2s, () => screen(process).contains(expected))
  screen(process)
}

// Types the keys, and returns the screen once the game has dealt with them.
pub fn screen_after(process: HostProcess, keys: Str) -> Text {
  process.type_text(keys)
  scenarios.wait(1s)
  screen(process)
}

// Makes an attempt with each run of keys, and returns the screen after the last replay.
pub fn play_runs(process: HostProcess, runs: [Text]) -> Text {
  screen_after(process, skipping_replays(runs))
}

// Makes an attempt, checks who dived, the verdict and any counts given, and returns the end of its
// replay.
pub fn expect_attempt(
  process: HostProcess,
  keys: Str,
  keeper: Keeper,
  verdict: Str,
  counts: (Int, Int)? = none,
) -> Text {
  replay = screen_after(process, "{keys} ")
  lines = replay.lines().map(line => line.trim())
  expect lines[12].starts_with(verdict) and lines[12].contains("and {keeper.title} dived")
  if counts is some((lefts, rights)) {
    shown = lines[17..19].map(line => line.words().list()[..2].join(" "))
    expect shown == ["← {lefts}", "→ {rights}"]
  }

  replay
}

// Returns at the opening screen.
pub fn launch(arguments: Str) -> HostProcess {
  process = start_command(arguments, has_terminal: true)
  _ = press(process, "", "Take your ball")
  process
}

pub fn kill(process: HostProcess) {
  process.signal(:kill)
  _ = process.wait_for_exit(1s)
}

// Leaves by the menu.
pub fn quit(process: HostProcess) {
  process.type_text("qq")
  expect process.wait_for_exit(1s) == 0
}

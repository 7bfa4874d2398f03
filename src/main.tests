// These tests run the real main on a fake terminal. Time is simulated, so waiting takes no time.
import sockets { FakeSignals }
import system { FakeEnv, FakeLog, FakeStdin, FakeStdout }
import unix { FakeTerminal }

with Env = FakeEnv.new(),
  Log = FakeLog.new(),
  Signals = FakeSignals.new(),
  Stdin = FakeStdin { input: [], stays_open: true },
  Stdout, Console = FakeStdout.new(),
  Terminal = FakeTerminal.new()

test "q quits, and the terminal is put back" {
  // If the q were lost, the program would rightly keep running.
  run_as_written()
  Stdin.after(1s, " w")
  Stdin.after(2s, each("qq", "QQ"))
  expect main() == 0 and Terminal.mode is :normal
  expect Stdout.out.contains("Pudding Lane")
}

test "Ctrl-C isn't a success" {
  run_as_written()
  Stdin.after(1s, "\x03")
  expect main() == 130
}

test "the terminal is put back after SIGTERM" {
  run_as_written()  // If the signal were lost, the program would rightly keep running.
  Signals.after(1s, :term)
  _ = main()
  expect Terminal.mode is :normal and Signals.exit_signal == :term
}

test "it says so if there's no terminal" {
  Terminal.attached = false
  expect main() == 1 and Log.lines.any(line => line.contains("can't use the terminal"))
}

test "--day picks the lineup" {
  run_as_written()
  Env.arguments = ["--day", "42"]
  Stdin.after(1s, " q")
  Stdin.after(2s, "q")
  expect main() == 0 and Stdout.out.contains("Day 42")
}

test "a day that isn't a whole number from 0 up is refused" {
  run_as_written()
  Env.arguments = ["--day", each("-1", "soon", "4294967296")]
  expect main() == 2
}

test "n goes from the last day to day 0, and from the one before to the last" {
  run_as_written()
  (day, next) = each(("4294967295", "Day 0 "), ("4294967294", "Day 4294967295 "))
  Env.arguments = ["--day", day]
  Stdin.after(1s, "qnq")
  Stdin.after(2s, "q")
  expect main() == 0 and Stdout.out.contains(next)
}

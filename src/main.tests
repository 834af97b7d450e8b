// These tests run the real main on a fake terminal. Time is simulated, so waiting takes no time.
import sockets { FakeSignals }
import system { FakeEnv, FakeLog, FakeStdin, FakeStdout }
import unix { FakeTerminal }

with Env = FakeEnv.new(),
  Log = FakeLog.new(),
  Signals = FakeSignals.new(),
  Stdin = FakeStdin { input: [], stays_open: true },
  Stdout, Console = FakeStdout.new(),
  Terminal = FakeTerminal.new()

test "q quits, and the terminal is put back" {
  // If the q were lost, the program would rightly keep running.
  run_as_written()
  Stdin.after(2s, "q")
  expect main() == 0 and Terminal.mode is :normal
  expect Stdout.out.contains("Falling Tide")
}

test "--seed chooses the night" {
  run_as_written()
  Env.arguments = ["--seed", "1"]
  Stdin.after(1s, "\r")
  Stdin.after(2s, "q")
  Stdin.after(3s, "q")
  expect main() == 0
  expect Stdout.out.contains("night 1:") and Stdout.out.contains("coil 11.3 m")
}

test "in play, capital Q twice quits with status 0" {
  run_as_written()
  Stdin.after(1s, "\r")
  Stdin.after(2s, "Q")
  Stdin.after(3s, "Q")
  Stdin.after(4s, "\x03")  // If Q did nothing, this would end the night, with another status.
  expect main() == 0 and Stdout.out.contains("PAUSED")
}

test "Esc and a quick G go home, and q then quits with status 0" {
  run_as_written()
  Stdin.after(1s, "\r")
  Stdin.after(2s, each("\x1bg", "\x1bG"))
  Stdin.after(3s, "q")
  Stdin.after(4s, "\x03")
  expect main() == 0 and Stdout.out.contains("left at 23:0")
}

test "Ctrl-C isn't a success" {
  run_as_written()
  Stdin.after(1s, "\x03")
  expect main() == 130
}

test "the terminal is put back after SIGTERM" {
  run_as_written()  // If the signal were lost, the program would rightly keep running.
  Signals.after(1s, :term)
  _ = main()
  expect Terminal.mode is :normal and Signals.exit_signal == :term
}

test "it says so if there's no terminal" {
  Terminal.attached = false
  expect main() == 1 and Log.lines.any(line => line.contains("can't use the terminal"))
}

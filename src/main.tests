// These tests run the real main on a fake terminal. Time is simulated, so waiting takes no time.
import sockets { FakeSignals }
import system { FakeEnv, FakeLog, FakeStdin, FakeStdout }
import unix { FakeTerminal }

with Env = FakeEnv.new(),
  Log = FakeLog.new(),
  Signals = FakeSignals.new(),
  Stdin = FakeStdin { input: [], stays_open: true },
  Stdout, Console = FakeStdout.new(),
  Terminal = FakeTerminal.new()

test "q quits, and the terminal is put back" {
  // If the q were lost, the program would rightly keep running.
  run_as_written()
  Stdin.after(1s, "p")
  Stdin.after(2s, "q")
  expect main() == 0 and Terminal.mode is :normal
  expect Stdout.out.contains("Paused")
}

test "Ctrl-C isn't a success" {
  run_as_written()
  Stdin.after(1s, "\x03")
  expect main() == 130
}

test "the terminal is put back after SIGTERM" {
  run_as_written()  // If the signal were lost, the program would rightly keep running.
  Signals.after(1s, :term)
  _ = main()
  expect Terminal.mode is :normal and Signals.exit_signal == :term
}

test "it says so if there's no terminal" {
  Terminal.attached = false
  expect main() == 1 and Log.lines.any(line => line.contains("can't use the terminal"))
}

// All that's drawn in the first moments of a run with this seed.
fn opening(seed: Str) -> List<u8> {
  Env.arguments = ["--seed", seed]
  start = Stdout.out.size
  Stdin.after(120ms, "q")
  expect main() == 0
  copy Stdout.out[start..]
}

test "--seed chooses the rain" {
  run_as_written()
  first = opening("7")
  expect opening("7") == first and opening("8") != first
}

test "a seed that isn't a number is refused" {
  Env.arguments = ["--seed", "wet"]
  expect main() == 2
}

test "the scenery is drawn behind the glass only if the terminal has the colors for it" {
  run_as_written()
  (name, has_colors) = each(("xterm", false), ("xterm-256color", true))
  Env.vars["TERM"] = name
  drawn = opening("7")

  // These escapes set a background: black, another of the 16 colors, or one of the 256.
  expect drawn.contains(";40m") == not has_colors
  expect [41, 42, 43, 44, 45, 46, 47, 100].all(code => not drawn.contains(";{code}m"))
  expect drawn.contains(";48;5;") == has_colors
}

test "a terminal with 256 colors gets amber wax" {
  run_as_written()
  Env.vars["TERM"] = "xterm-256color"
  Stdin.after(100ms, "w")
  expect opening("7").contains(";38;5;214;48;5;94m=")
}

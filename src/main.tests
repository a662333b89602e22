// These tests run the real main on a fake terminal. Time is simulated, so waiting takes no time.
import sockets { FakeSignals }
import system { FakeEnv, FakeLog, FakeStdin, FakeStdout }
import unix { FakeTerminal }
import ./cloth { Thread }

with Env = FakeEnv.new(),
  Log = FakeLog.new(),
  Signals = FakeSignals.new(),
  Stdin = FakeStdin { input: [], stays_open: true },
  Stdout, Console = FakeStdout.new(),
  Terminal = FakeTerminal.new()

test "q quits, and the terminal is put back" {
  // If the q were lost, the program would rightly keep running.
  run_as_written()
  Stdin.after(2s, "q")
  expect main() == 0 and Terminal.mode is :normal
  expect Stdout.out.contains("Needle")
}

test "Ctrl-C isn't a success" {
  run_as_written()
  Stdin.after(1s, "\x03")
  expect main() == 130
}

test "the terminal is put back after SIGTERM" {
  run_as_written()  // If the signal were lost, the program would rightly keep running.
  Signals.after(1s, :term)
  _ = main()
  expect Terminal.mode is :normal and Signals.exit_signal == :term
}

test "it says so if there's no terminal" {
  Terminal.attached = false
  expect main() == 1 and Log.lines.any(line => line.contains("can't use the terminal"))
}

test "the arguments choose the first design" {
  run_as_written()
  Env.arguments = ["leap", "42"]
  Stdin.after(1s, "q")
  expect main() == 0 and Stdout.out.contains("level 5: leap · design 42")
}

test "with no arguments, it's a random design at the first level" {
  run_as_written()
  (drawn, number) = each((0, 1), (998, 999))
  Random.below.answer_next(drawn)
  Stdin.after(1s, "q")
  expect main() == 0 and Stdout.out.contains("level 1: echo · design {number}")
  expect Random.below.calls.size == 1
}

test "a design or a level that doesn't exist is refused" {
  Env.arguments = each(["echo", "0"], ["hard", "1"])
  expect main() == 2
}

test "threads are labeled from the start if there's no color" {
  run_as_written()
  (term, is_forbidden) = each(("xterm-256color", false), ("xterm-256color", true), ("dumb", false))
  has_color = term != "dumb" and not is_forbidden
  Env.vars["TERM"] = term
  if is_forbidden { Env.vars["NO_COLOR"] = "1" }
  Env.arguments = ["echo", "1"]
  Stdin.after(1s, "q")
  expect main() == 0
  expect Thread.all.any(thread => Stdout.out.contains("─{thread.letter}─")) == not has_color
}

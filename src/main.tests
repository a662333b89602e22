// These tests run the real main on a fake terminal. Time is simulated, so waiting takes no time.
import sockets { FakeSignals }
import system { FakeDisk, FakeEnv, FakeLog, FakeStdin, FakeStdout }
import unix { FakeTerminal }
import extra/tui { Frame }
import /test/onlooker
import ./cloth { Thread }

fn with_home() -> FakeEnv {
  var env = FakeEnv.new()
  env.vars["HOME"] = "home"
  env
}

with Env = with_home(),
  Fs, Disk, FileInfo, FileControl = FakeDisk.new(),
  Log = FakeLog.new(),
  Signals = FakeSignals.new(),
  Stdin = FakeStdin { input: [], stays_open: true },
  Stdout, Console = FakeStdout.new(),
  Terminal = FakeTerminal.new()

test "q quits, and the terminal is put back" {
  // If the q were lost, the program would rightly keep running.
  run_as_written()
  Stdin.after(2s, "q")
  expect main() == 0 and Terminal.mode is :normal
  expect Stdout.out.contains("Needle")
}

test "Ctrl-C isn't a success" {
  run_as_written()
  Stdin.after(1s, "\x03")
  expect main() == 130
}

test "the terminal is put back after SIGTERM" {
  run_as_written()  // If the signal were lost, the program would rightly keep running.
  Signals.after(1s, :term)
  _ = main()
  expect Terminal.mode is :normal and Signals.exit_signal == :term
}

test "it says so if there's no terminal" {
  Terminal.attached = false
  expect main() == 1 and Log.lines.any(line => line.contains("can't use the terminal"))
}

test "the arguments choose the first design" {
  run_as_written()
  Env.arguments = ["leap", "42"]
  Stdin.after(1s, "q")
  expect main() == 0 and Stdout.out.contains("level 5: leap · design 42")
}

test "with no arguments and nothing saved, it's a random design at the first level" {
  run_as_written()
  (drawn, number) = each((0, 1), (998, 999))
  Random.below.answer_next(drawn)
  Stdin.after(1s, "q")
  expect main() == 0 and Stdout.out.contains("level 1: echo · design {number}")
  expect Random.below.calls.size == 1
}

test "a design or a level that doesn't exist is refused" {
  Env.arguments = each(["echo", "0"], ["hard", "1"])
  expect main() == 2
}

test "threads are labeled from the start if there's no color" {
  run_as_written()
  (term, is_forbidden) = each(("xterm-256color", false), ("xterm-256color", true), ("dumb", false))
  has_color = term != "dumb" and not is_forbidden
  Env.vars["TERM"] = term
  if is_forbidden { Env.vars["NO_COLOR"] = "1" }
  Env.arguments = ["echo", "1"]
  Stdin.after(1s, "q")
  expect main() == 0
  expect Thread.all.any(thread => Stdout.out.contains("─{thread.letter}─")) == not has_color
}

// Returns the last screen of the first design, after these keys on the terminal that `term` names.
fn screen_on(term: Str, typed: Str) -> Frame {
  run_as_written()
  Env.vars["TERM"] = term
  Env.arguments = ["echo", "1"]
  Stdin.after(1s, typed)
  Stdin.after(2s, "q")
  expect main() == 0

  var screen = tui.Pane.new(80, 24, 0)
  _ = screen.push(Stdout.out.cut_bytes("\x1b[?1049l").0)  // That leaves the full screen.
  screen.frame(0)
}

test "on any terminal, only threads and needles have a thread's color" {
  term = each("xterm", "xterm-16color", "linux", "screen", "xterm-256color")

  // These show the cursor, a stray and a miscolored stitch, and the machine's needles.
  screen = screen_on(term, each("r", "kb\rkl", "m"))
  expect onlooker.look_at(screen).frame_colors.all(color => onlooker.hue(color) is none)
  for row in screen.runs() {
    for run in row.filter(run => run.text.chars.any(char => char is '═' | '·' | '[' | '×' | '!')) {
      expect onlooker.hue(run.style.color) is none
    }
  }
}

test "with 256 colors or more, the frame is the color of wood" {
  if each(false, true) { Env.vars["COLORTERM"] = "truecolor" }
  expect onlooker.look_at(screen_on("xterm-256color", "r")).frame_colors == [:numbered(137)]
}

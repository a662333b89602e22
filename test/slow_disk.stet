// Plays the built program, PROGRAM, from a shell with job control, while strace slows its disk. A
// simulated machine can't show this: there a slow sync stops every task, and Ctrl-Z stops nothing.
import exec
import io
import settings
import tasks
import extra/tui
import ./typist { set_needles, sew, solving_echo_2 }

// The command for a game, with `fault` injected into its system calls if there is one.
fn game(design: Str, fault: Str?) -> Text {
  prefix = if fault is some(rule) { "strace -DDD -f -o /dev/null -e inject={rule} " } else { "" }
  "{prefix}\"$PROGRAM\" {design}"
}

type Shell { child: exec.Child, screen: tui.Pane }

// The games that it starts save their work under `data_home`.
fn Shell.new(data_home: Str) -> Shell {
  options = exec.Start {
    input: :terminal,
    output: :terminal,
    rows: 24,
    columns: 80,
    input_permit: exec.any_input(),
    settings: [
      exec.EnvVar { name: "TERM", value: "xterm" },
      exec.any_env("XDG_DATA_HOME", data_home),
    ],
  }

  :started(child) = exec.start("sh -i", options) else panic("the shell didn't start")
  Shell { child, screen: tui.Pane.new(80, 24, 0) }
}

fn Shell.types(self, keys: Str) {
  terminal = Exec.stream(@child, :input) else panic("it has no terminal")
  terminal.add(keys.bytes)
}

fn Shell.text(self) -> Text { @screen.frame(0).text() }

fn Shell.wait_until(edit self, time: Duration, test: fn(Str) -> Bool) -> Bool {
  tasks.limit_waits(time, () => {
    terminal = Exec.stream(@child, :input) else panic("it has no terminal")
    while not test(@text()) {
      output = terminal.next() catch _ { none }
      _ = @screen.push(output else return false)
    }

    true
  })
}

fn Shell.wait_for(edit self, text: Str, time: Duration = 20s) {
  if not @wait_until(time, shown => shown.contains(text)) {
    panic("it didn't show {text}, but {@text()}")
  }
}

// Keeps reading the screen.
fn Shell.wait(edit self, time: Duration) { _ = @wait_until(time, _ => false) }

// Runs a command that shows the game. When that ends or is suspended, the shell prints its status.
fn Shell.runs(edit self, command: Str) {
  @types("printf '\\033[2J'; {command}; echo \"status $?\"\n")
  @wait_for("q quit")
}

fn Shell.starts(edit self, design: Str, fault: Str? = none) { @runs(game(design, fault)) }

fn Shell.quits(edit self) {
  @types("q")
  @wait_for("status 0")
}

fn Shell.suspends(edit self, keys: Str) {
  @types("{keys}\x1a")
  @wait_for("status 148")
}

// Expects a new start on `design` to show `text`.
fn Shell.finds(edit self, design: Str, text: Str) {
  @starts(design)
  @wait_for(text)
  @quits()
}

fn check_suspending_on_a_slow_disk() {
  var shell = Shell.new("suspending")
  shell.starts("echo 1", "fsync:delay_enter=500ms")
  shell.types(set_needles)
  shell.wait(8s)
  shell.suspends(sew)

  shell.starts("echo 2")
  shell.types(solving_echo_2)
  shell.wait(4s)
  shell.quits()
  shell.finds("echo 1", "your best 15")
  shell.finds("echo 2", "your best 14")

  shell.runs("fg")
  shell.wait_for("you matched the machine")
  shell.types("Uj")
  shell.wait(6s)
  var other = Shell.new("suspending")
  other.finds("echo 1", "for 1 stitch,")
  shell.quits()
}

// Whatever the disk does and whenever Ctrl-Z comes, another game can then save. The suspended
// game's work is saved too, unless its disk has failed.
fn check_suspending_at_any_moment() {
  _ = tasks.map_index(12, number => {
    (delay, pause) = (100 + Random.below(900), Duration.from_ms(Random.below(4000)))
    is_failing = number % 3 == 0
    fault = "fsync:delay_enter={delay}ms{if is_failing { ":error=EIO:when=4+2" } else { "" }}"
    Log.line("game {number} has {fault}, and is suspended after {pause}")

    var shell = Shell.new("moment-{number}")
    shell.starts("echo 1", fault)
    shell.types(set_needles)
    shell.wait(pause)
    shell.suspends(sew)

    shell.starts("echo 2")
    shell.types("r")
    shell.quits()
    if not is_failing { shell.finds("echo 1", "your best 15") }
    shell.types("kill -KILL %1; echo \"killed $?\"\n")
    shell.wait_for("killed 0")
  })
}

// Returns a shell whose game has just been finished, on a disk whose syncs take two seconds.
fn sew_on_a_slow_disk(data_home: Str) -> Shell {
  var shell = Shell.new(data_home)
  shell.starts("echo 1")
  shell.types(set_needles)
  shell.quits()

  // The game takes the shell's place, so that it can be sent a signal.
  shell.runs("exec {game("echo 1", "fsync:delay_enter=2s")}")
  shell.wait(12s)
  if shell.text().contains("not saved") { panic("it warned with nothing to save") }
  shell.types(sew)
  shell
}

fn check_warning_of_a_slow_save() {
  var shell = sew_on_a_slow_disk("warning")
  shell.wait_for("not saved", 3s)
  if not shell.wait_until(27s, shown => not shown.contains("not saved")) {
    panic("the warning stayed")
  }
}

fn check_hanging_up_during_a_slow_save() {
  var shell = sew_on_a_slow_disk("hangup")
  shell.wait(2s)
  if exec.stop(shell.child, :hup, 35s) is not :killed(1) { panic("it didn't end by SIGHUP") }

  var next = Shell.new("hangup")
  next.finds("echo 1", "for 15 stitches")
  next.finds("echo 1", "your best 15")
}

fn main() {
  _ = exec.output("strace -o /dev/null true") catch _ {
    io.save(settings.path("SKIP_FILE") else panic("SKIP_FILE isn't set"), "strace can't run here")
    return
  }

  _ = tasks.all(
    check_suspending_on_a_slow_disk, check_suspending_at_any_moment, check_warning_of_a_slow_save,
    check_hanging_up_during_a_slow_save,
  )
}

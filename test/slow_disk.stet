// Plays the built program, PROGRAM, from a shell with job control, while its saves fail or strace
// slows them. A simulated machine can't show this: there a slow sync stops every task, and Ctrl-Z
// stops nothing.
import exec
import io
import settings
import tasks
import ./pty { Pty }
import ./typist { set_needles, sew, solving_echo_2 }

// The command for a game, with `fault` injected into its system calls if there is one.
fn game(design: Str, fault: Str?) -> Text {
  prefix = if fault is some(rule) { "strace -DDD -f -o /dev/null -e inject={rule} " } else { "" }
  "{prefix}\"$PROGRAM\" {design}"
}

// The games that it starts save their work under `data_home`.
fn start_shell(data_home: Str) -> Pty {
  Pty.start("sh -i", "xterm", data_home, patience: 20s, inherits: true)
}

// Runs a command that shows the game. When that ends or is suspended, the shell prints its status.
fn runs(edit shell: Pty, command: Str) {
  shell.types("printf '\\033[2J'; {command}; echo \"status $?\"\n")
  shell.wait_for("q quit")
}

fn starts(edit shell: Pty, design: Str, fault: Str? = none) {
  runs(edit shell, game(design, fault))
}

fn quits(edit shell: Pty) {
  shell.types("q")
  shell.wait_for("status 0")
}

fn suspends(edit shell: Pty, keys: Str) {
  shell.types("{keys}\x1a")
  shell.wait_for("status 148")
}

// Expects a new start on `design` to show `text`.
fn finds(edit shell: Pty, design: Str, text: Str) {
  starts(edit shell, design)
  shell.wait_for(text)
  quits(edit shell)
}

fn check_suspending_with_nowhere_to_save() {
  io.make_folders("nowhere")
  io.save("nowhere/needles", "mine")
  var shell = start_shell("nowhere")
  starts(edit shell, "echo 1")
  suspends(edit shell, set_needles + sew)

  runs(edit shell, "fg")
  shell.wait_for("Work not saved.")
  shell.wait_for("your best 15")
  io.remove("nowhere/needles")
  if not shell.wait_until(2s, shown => not shown.contains("not saved")) {
    panic("the warning stayed")
  }

  quits(edit shell)
  starts(edit shell, "")
  for text in ["echo · design 1\n", "Finished", "your best 15"] { shell.wait_for(text) }
  quits(edit shell)
}

fn check_suspending_on_a_slow_disk() {
  var shell = start_shell("suspending")
  starts(edit shell, "echo 1", "fsync:delay_enter=500ms")
  shell.types(set_needles)
  shell.wait(8s)
  suspends(edit shell, sew)

  starts(edit shell, "echo 2")
  shell.types(solving_echo_2)
  shell.wait(4s)
  quits(edit shell)
  finds(edit shell, "echo 1", "your best 15")
  finds(edit shell, "echo 2", "your best 14")

  runs(edit shell, "fg")
  shell.wait_for("you matched the machine")
  shell.types("Uj")
  shell.wait(6s)
  var other = start_shell("suspending")
  finds(edit other, "echo 1", "for 1 stitch,")
  quits(edit shell)
}

// Whatever the disk does and whenever Ctrl-Z comes, another game can then save. The suspended
// game's work is saved too, unless its disk has failed.
fn check_suspending_at_any_moment() {
  _ = tasks.map_index(12, number => {
    (delay, pause) = (100 + Random.below(900), Duration.from_ms(Random.below(4000)))
    is_failing = number % 3 == 0
    fault = "fsync:delay_enter={delay}ms{if is_failing { ":error=EIO:when=4+2" } else { "" }}"
    Log.line("game {number} has {fault}, and is suspended after {pause}")

    var shell = start_shell("moment-{number}")
    starts(edit shell, "echo 1", fault)
    shell.types(set_needles)
    shell.wait(pause)
    suspends(edit shell, sew)

    starts(edit shell, "echo 2")
    shell.types("r")
    quits(edit shell)
    if not is_failing { finds(edit shell, "echo 1", "your best 15") }
    shell.types("kill -KILL %1; echo \"killed $?\"\n")
    shell.wait_for("killed 0")
  })
}

// Returns a shell whose game has just been finished, on a disk whose syncs take two seconds.
fn sew_on_a_slow_disk(data_home: Str) -> Pty {
  var shell = start_shell(data_home)
  starts(edit shell, "echo 1")
  shell.types(set_needles)
  quits(edit shell)

  // The game takes the shell's place, so that it can be sent a signal.
  runs(edit shell, "exec {game("echo 1", "fsync:delay_enter=2s")}")
  shell.wait(12s)
  if shell.text().contains("not saved") { panic("it warned with nothing to save") }
  shell.types(sew)
  shell
}

fn check_warning_of_a_slow_save() {
  var shell = sew_on_a_slow_disk("warning")
  if not shell.wait_until(3s, shown => shown.contains("not saved")) { panic("it didn't warn") }
  if not shell.wait_until(27s, shown => not shown.contains("not saved")) {
    panic("the warning stayed")
  }
}

fn check_hanging_up_during_a_slow_save() {
  var shell = sew_on_a_slow_disk("hangup")
  shell.wait(2s)
  if exec.stop(shell.child, :hup, 35s) is not :killed(1) { panic("it didn't end by SIGHUP") }

  var next = start_shell("hangup")
  finds(edit next, "echo 1", "for 15 stitches")
  finds(edit next, "echo 1", "your best 15")
}

fn main() {
  check_suspending_with_nowhere_to_save()

  _ = exec.output("strace -o /dev/null true") catch _ {
    io.save(settings.path("SKIP_FILE") else panic("SKIP_FILE isn't set"), "strace can't run here")
    return
  }

  _ = tasks.all(
    check_suspending_on_a_slow_disk, check_suspending_at_any_moment, check_warning_of_a_slow_save,
    check_hanging_up_during_a_slow_save,
  )
}

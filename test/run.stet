// Types into the built program, PROGRAM, on a terminal of its own, and checks what it draws.
//
// It plays the example in README.md, and then a very long route, and starts again on that. It reads
// a design in each thread's color, on terminals with 256 colors and with 16. It also starts with
// 1,000 designs saved.
import exec
import io
import net
import settings
import tasks
import extra/tui
import /src/app { DesignId }
import /src/game { Game }
import /src/level { Level }
import /src/pairing { OldNeedles }
import /src/puzzle { Puzzle }
import /src/tape { Tape }
import /src/work { Work }
import ./onlooker
import ./typist { set_needles, sew }

// Plays the program's output on `screen`, which is a terminal emulator, until that shows `text`.
fn wait_for(terminal: net.Conn, edit screen: tui.Pane, text: Str) {
  while not screen.frame(0).text().contains(text) {
    output = tasks.limit_waits(10s, () => terminal.next()) catch _ { none }
    _ = screen.push(output else panic("it didn't show {text}, but {screen.frame(0).text()}"))
  }
}

// Starts a level's first design on the kind of terminal that `term` names, and quits after `play`.
// Its work is saved under `data_home`.
fn run<E>(level: Level, term: Setting, data_home: Str, play: fn(net.Conn, edit tui.Pane) fails E) {
  program = settings.program("PROGRAM") else panic("PROGRAM isn't set")
  options = exec.Start {
    input: :terminal,
    output: :terminal,
    rows: 24,
    columns: 80,
    input_permit: exec.any_input(),
    inherits: false,
    settings: [exec.EnvVar { name: "TERM", value: term }, exec.any_env("XDG_DATA_HOME", data_home)],
  }

  :started(child) =
    exec.start("{program} {exec.any_argument(level.name)} 1", options) else panic("it didn't start")
  terminal = Exec.stream(child, :input) else panic("it has no terminal")
  var screen = tui.Pane.new(80, 24, 0)
  play(terminal, edit screen)
  terminal.add("q".bytes)

  // Read to the end, since it can't end while the terminal's buffer is full.
  while tasks.limit_waits(10s, () => terminal.next()) is not none {}
  if not exec.wait_for_end(child) is :exited(0) { panic("it didn't end cleanly") }
}

fn play_the_example(terminal: net.Conn, edit screen: tui.Pane) {
  wait_for(terminal, edit screen, "level 1: echo · design 1")
  terminal.add(set_needles.bytes)
  wait_for(terminal, edit screen, "45 to sew")
  terminal.add(sew.bytes)
  wait_for(terminal, edit screen, "you matched the machine")

  // The keys go in batches, since the program can't read more while its output isn't being read.
  for batch in 1..=20 {
    terminal.add("hl".repeat(50).bytes)
    wait_for(terminal, edit screen, "for {(15 + batch * 100).with_commas()} stitches")
  }

  terminal.add("uURcc".bytes)
  wait_for(terminal, edit screen, "for 2004 more than the machine")

  // A spare needle comes and goes under the long route, and only its own pause goes with it.
  terminal.add("11\thb\r".bytes)
  wait_for(terminal, edit screen, "press R to sew your last one")
  terminal.add("R33\tx\r".bytes)
  wait_for(terminal, edit screen, "its pauses were dropped")
  terminal.add("R".bytes)
  wait_for(terminal, edit screen, "for 2006 more than the machine")

  // The pause and the resume at its end are dropped, and then two stitches far from its end.
  terminal.add("uux\x1b[3~".bytes)
  wait_for(terminal, edit screen, "for 2004 more than the machine")
  terminal.add("U{"r".repeat(15)}xxR".bytes)
  wait_for(terminal, edit screen, "for 2002 more than the machine")
}

// Reads the design back, and then the frame, and a stitch and a needle in each color.
fn check_colors(terminal: net.Conn, edit screen: tui.Pane, level: Level) {
  puzzle = Puzzle.new(level, 1)
  wait_for(terminal, edit screen, "q quit")
  if onlooker.look_at(screen.frame(0)).thin != puzzle.design() { panic("the design is misprinted") }

  terminal.add("rllyllgllb\rl".bytes)
  wait_for(terminal, edit screen, "for 1 stitch,")
  sight = onlooker.look_at(screen.frame(0))
  if sight.thick.values() != [:red, :yellow, :green, :blue] { panic("a stitch is miscolored") }
  if sight.frame_colors.any(color => onlooker.hue(color) is not none) {
    panic("the frame has a thread's color")
  }

  if sight.needles.filter_map(needle => needle.thread) != sight.thick.values() {
    panic("a needle is miscolored")
  }
}

// Saves the first designs of every level, each finished by the machine's route.
fn save_designs(folder: Path, count: Int) {
  io.make_folders(folder)
  for at in 0..count {
    id = DesignId { level: Level.all[at % Level.all.size], number: 1 + at / Level.all.size }
    puzzle = Puzzle.new(id.level, id.number)
    made = puzzle.solution
    game = Game.restore(puzzle, Tape.new(made), OldNeedles.new(made.bar), :sewing, 0, made)
      else panic("the machine's route was refused")
    io.save(
      "{folder}/{id.level.name}-{id.number}.json",
      Work.new(id, game).encode(),
      durable: false,
    )
  }
}

fn check_many_designs() {
  save_designs("many/needles", 1000)
  began = Clock.monotonic()
  run(:echo, "xterm-256color", "many", (terminal, edit screen) => {
    wait_for(terminal, edit screen, "your best 15")
    started = Clock.monotonic()
    if started - began > 1s { panic("it took {started - began} to start") }

    terminal.add("o".bytes)
    wait_for(terminal, edit screen, "0 started · 0 finished · 1000 matched · 0 beaten")
    terminal.add("\r".bytes)
    for number in 2..=51 {
      terminal.add("un".bytes)
      wait_for(terminal, edit screen, "echo · design {number}")
    }

    if Clock.monotonic() - started > 2s { panic("100 keys took {Clock.monotonic() - started}") }
  })
}

fn main() {
  run(
    :echo,
    "xterm-256color",
    "example",
    (terminal, edit screen) => play_the_example(terminal, edit screen),
  )

  run(:echo, "xterm-256color", "example", (terminal, edit screen) => {
    wait_for(terminal, edit screen, "for 2002 more than the machine")
    wait_for(terminal, edit screen, "your best 15")
  })

  // Between them, these two designs have all four threads.
  terms: List<Setting> = ["xterm-256color", "xterm"]
  for term in terms {
    for level in [Level.echo, :leap] {
      run(
        level,
        term,
        "colors-{term}",
        (terminal, edit screen) => check_colors(terminal, edit screen, level),
      )
    }
  }

  check_many_designs()
}

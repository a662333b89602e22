// Types into the built program, PROGRAM, on a terminal of its own, and checks what it draws.
//
// It plays the example in README.md, and then a very long route, and starts again on that. It reads
// a design in each thread's color, on terminals with 256 colors and with 16. It also starts with
// 1,000 designs saved.
import exec
import io
import settings
import /src/design_id { DesignId }
import /src/game { Game }
import /src/level { Level }
import /src/pairing { OldNeedles }
import /src/puzzle { Puzzle }
import /src/tape { Tape }
import /src/work { Work }
import ./onlooker
import ./pty { Pty }
import ./typist { set_needles, sew }

// Starts a level's first design on the kind of terminal that `term` names, and quits after `play`.
// Its work is saved under `data_home`.
fn run<E>(level: Level, term: Setting, data_home: Str, play: fn(edit Pty) fails E) {
  program = settings.program("PROGRAM") else panic("PROGRAM isn't set")
  var window =
    Pty.start("{program} {exec.any_argument(level.name)} 1", term, data_home, patience: 10s)
  play(edit window)
  window.types("q")
  window.wait(10s)
  if not exec.wait_for_end(window.child) is :exited(0) { panic("it didn't end cleanly") }
}

fn play_the_example(edit window: Pty) {
  window.wait_for("level 1: echo · design 1")
  window.types(set_needles)
  window.wait_for("45 to sew")
  window.types(sew)
  window.wait_for("you matched the machine")
}

fn sew_a_long_route(edit window: Pty) {
  // The keys go in batches, since the program can't read more while its output isn't being read.
  for batch in 1..=20 {
    window.types("hl".repeat(50))
    window.wait_for("for {(15 + batch * 100).with_commas()} stitches")
  }

  window.types("uURcc")
  window.wait_for("for 2004 more than the machine")
}

// A spare needle comes and goes under the long route, and only its own pause goes with it.
fn change_needles_under_it(edit window: Pty) {
  window.types("11\thb\r")
  window.wait_for("press R to sew your last one")
  window.types("R33\tx\r")
  window.wait_for("its pauses were dropped")
  window.types("R")
  window.wait_for("for 2006 more than the machine")
}

// The pause and the resume at its end are dropped, and then two stitches far from its end.
fn drop_steps_from_it(edit window: Pty) {
  window.types("uux\x1b[3~")
  window.wait_for("for 2004 more than the machine")
  window.types("U{"r".repeat(15)}xxR")
  window.wait_for("for 2002 more than the machine")
}

fn check_a_long_route() {
  run(:echo, "xterm-256color", "example", (edit window) => {
    play_the_example(edit window)
    sew_a_long_route(edit window)
    change_needles_under_it(edit window)
    drop_steps_from_it(edit window)
  })

  run(:echo, "xterm-256color", "example", (edit window) => {
    window.wait_for("for 2002 more than the machine")
    window.wait_for("your best 15")
  })
}

// Reads the design back, and then the frame, and a stitch and a needle in each color.
fn read_colors(edit window: Pty, level: Level) {
  puzzle = Puzzle.new(level, 1)
  window.wait_for("q quit")
  if onlooker.look_at(window.frame()).thin != puzzle.design() { panic("the design is misprinted") }

  window.types("rllyllgllb\rl")
  window.wait_for("for 1 stitch,")
  sight = onlooker.look_at(window.frame())
  if sight.thick.values() != [:red, :yellow, :green, :blue] { panic("a stitch is miscolored") }
  if sight.frame_colors.any(color => onlooker.hue(color) is not none) {
    panic("the frame has a thread's color")
  }

  if sight.needles.filter_map(needle => needle.thread) != sight.thick.values() {
    panic("a needle is miscolored")
  }
}

fn check_colors() {
  terms: List<Setting> = ["xterm-256color", "xterm"]
  for term in terms {
    // Between them, these two designs have all four threads.
    for level in [Level.echo, :leap] {
      run(level, term, "colors-{term}", (edit window) => read_colors(edit window, level))
    }
  }
}

// Saves the first designs of every level, each finished by the machine's route.
fn save_designs(folder: Path, count: Int) {
  io.make_folders(folder)
  for at in 0..count {
    id = DesignId { level: Level.all[at % Level.all.size], number: 1 + at / Level.all.size }
    puzzle = Puzzle.new(id.level, id.number)
    made = puzzle.solution
    game = Game.restore(puzzle, Tape.new(made), OldNeedles.new(made.bar), :sewing, 0, made)
      else panic("the machine's route was refused")
    io.save(
      "{folder}/{id.level.name}-{id.number}.json",
      Work.new(id, game).encode(),
      durable: false,
    )
  }
}

fn check_many_designs() {
  save_designs("many/needles", 1000)
  began = Clock.monotonic()
  run(:echo, "xterm-256color", "many", (edit window) => {
    window.wait_for("your best 15")
    started = Clock.monotonic()
    if started - began > 1s { panic("it took {started - began} to start") }

    window.types("o")
    window.wait_for("0 started · 0 finished · 1000 matched · 0 beaten")
    window.types("\r")
    for number in 2..=51 {
      window.types("un")
      window.wait_for("echo · design {number}")
    }

    if Clock.monotonic() - started > 2s { panic("100 keys took {Clock.monotonic() - started}") }
  })
}

fn main() {
  check_a_long_route()
  check_colors()
  check_many_designs()
}

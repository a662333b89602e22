import /test/onlooker { has_all }
import /test/player { Player }
import /test/typist { set_needles, sew, solving }
import ./bar { Bar }
import ./game { Action }
import ./help
import ./level { Level }
import ./puzzle { Puzzle }

// The cloth

test "a design of each level can be finished from the keyboard" {
  var player = Player.new(each(Level.all), each(1, 2))
  par = player.state.game.puzzle.par()
  screen = player.solves()
  expect screen.contains("you matched the machine") and screen.contains("Cost   {par} for")
  expect screen.contains("your best {par} · machine {par}")
  expect player.types("u").contains("Cloth  ")
  expect player.types("rcc").contains("for 4 more than the machine")
}

test "the screen shows the design, the cloth and the needles, at each step of a route" {
  var player = Player.new(each(Level.all))
  solution = player.state.game.puzzle.solution
  player.expect_true_screen()
  player.types("m")
  for _ in solution.route {
    player.expect_true_screen()
    player.types("l")
  }

  player.types("m")
  player.solves()
  for key in ["", "u", "v", "v", "t"] {
    player.types(key)
    player.expect_true_screen()
  }
}

test "the design and the stitches can each be seen alone" {
  var player = Player.new()
  expect player.types("r\rl").contains("━")
  design = player.types("v")
  expect design.contains("only the design") and not design.contains("━")
  expect player.types("v").contains("━") and not player.types("").contains("×━")
  expect not player.types("v").contains("only the")
}

test "t turns the letters on and off" {
  var player = Player.new(:sampler)
  thread = player.state.game.puzzle.solution.bar.needles[0].thread
  expect player.types("t").contains("│{thread.letter}")
  expect not player.types("t").contains("│{thread.letter}")
}

test "letters label the design or the stitches when they're seen alone" {
  var player = Player.new(:sampler)
  player.types("rlylglb\rlkt")
  design = player.state.game.puzzle.solution.sewn
  for shown in [copy design, copy player.state.game.tape.machine.sewn] {
    player.types("v")
    labels = onlooker.look_at(player.screen()).labels
    expect labels.size == shown.size
    expect shown.all((span, thread) => labels.get(span) == thread.name[..1])
  }
}

// The route and its cost

test "the route and its bill are shown" {
  var player = Player.new()
  screen = player.types("rllb\rlk2h2cjcl")
  expect screen.contains("Route  →↑-2←+2(↓)→")
  expect screen.contains("Cost   10 for 4 stitches, 1 pause, 1 cut")
}

test "a pause or a cut is on the bill before it's ended" {
  var player = Player.new()
  expect player.types("rllb\r12c").contains("Cost   8 for 0 stitches, 2 pauses, 1 cut")
}

test "steps that sew nothing are paid for, unless they're undone" {
  var player = Player.new()
  screen = player.types("r\r1l1cc")
  expect has_all(screen, ["Route  -1→+1()\n", "Cost   7 for 1 stitch, 1 pause, 1 cut", "45 to sew"])
  expect onlooker.look_at(player.screen()).thick.is_empty()
  expect player.types("uu").contains("Cost   3 for")
}

test "a finished cloth can be undone and sewn on, and the best stays" {
  var player = Player.new()
  (home, end) = ("\x1b[H", "\x1b[F")
  player.types(set_needles.replace("\r", ",.\t") + sew)
  expect has_all(player.types(home), ["Cost   0 for", "your best 15 "])
  expect has_all(player.types("{end}  "), [
    "Finished, for 4 more than the machine",
    "Cost   19 for",
    "your best 15 ",
  ])
}

test "the steps that can be redone follow the route, faintly" {
  var player = Player.new()
  expect player.types("r\rlkhjuu").contains("Route  →↑←↓\n")
  runs = player.screen().runs().flat_map(row => row)
  expect runs.any(run => run.text == "→↑" and run.style.bold)
  expect runs.any(run => run.text == "←↓" and run.style.dim)
}

test "a long route shows its end" {
  var player = Player.new()
  expect player.types("r\r" + "lh".repeat(50) + "k").contains("Route …" + "→←".repeat(34) + "↑\n")
}

// Returns a player who has finished the first design, after these pauses, cuts and extra stitches.
fn spendthrift(pauses: Int, cuts: Int, stitches: Int) -> Player {
  var player = Player.new()
  player.types(set_needles)
  for _ in 0..2 * pauses { player.state.act(:toggle_pause(0)) }
  for _ in 0..2 * cuts { player.state.act(:toggle_cut) }
  player.types(sew)
  for at in 0..stitches {
    player.state.act(:move_bar(if at % 2 == 0 { :left } else { :right }))
  }

  player
}

test "the scores aren't written over a long bill" {
  var player = spendthrift(pauses: 100, cuts: 100, stitches: 1000)
  expect player.types("").contains("  your best 615 · machine 15")
}

test "a bill of any length has the cost and the scores, and its items if they all fit" {
  (pauses, cuts, extra) = (each(0, 10, 100), each(0, 10, 1000), each(0, 100, 1000))
  var player = spendthrift(pauses, cuts, extra)
  line = player.types("").lines().first_where(text => text.starts_with(" Cost")) else ""

  best = 15 + 2 * pauses + 4 * cuts
  total = "Cost   {best + extra}"
  itemized =
    "{total} for {(15 + extra).with_commas()} stitches, {pauses} pauses, {cuts.with_commas()} cuts"
  right = "your best {best} · machine 15"
  room = 77 - right.char_count()
  left = if itemized.size + 2 <= room { itemized } else { total }
  expect line == " " + left.pad_end(room) + right
}

test "the scores are the player's best and the machine's, whichever is lower" {
  var player = Player.new()
  player.types(set_needles)
  expect player.types("cc{sew}").contains("your best 19 · machine 15")

  // Two needles can sew in one stitch what this machine took two for.
  var setup = Bar.new(3)
  setup.put(9, :red)
  var game = Game.new(Puzzle { solution: machine.sew(setup, [:stitch(:right), :stitch(:right)]) })
  expect scores(game) == "machine 2"
  for action in [
    Action.put_needle(:red),
    :move_cursor(:right),
    :put_needle(:red),
    :start_sewing,
    :move_bar(:right),
  ] {
    expect game.act(action) is none
  }

  expect scores(game) == "your best 1 · machine 2"
  expect comparison(-1).contains("beat the machine by 1!") and comparison(1).contains("for 1 more")
}

// The status line

test "the status and the keys that are offered suit the moment" {
  (typed, status_line, key_hint) = each(
    ("", "Put each needle on the hole", "Enter sew"),
    ("rlrlrlrlrlrlr", "The bar holds six needles at most", "x remove"),
    ("kkkk", "The bar is against the frame", "< > slide all"),
    ("r\r", "45 to sew", "1-6 pause"),
    ("r\rc", "The threads are cut", "c cut"),
    ("r\rx", "There's no step to drop", "x drop"),
    ("r\rl\t\r", "press R to sew your last one", "r redo"),
    ("m", "the machine's own route", "Space play or stop"),
    ("", "Put each needle on the hole", "o list of designs"),
    ("o", "The list is empty", "Enter open"),
    ("B", "There's no best yet", "B best route"),
    ("mB", "There's no best yet", "m back to your work"),
    ("{solving}B", "This is your best route", "B back to your work"),
  )

  var player = Player.new()
  screen = player.types(typed)
  expect screen.contains(status_line) and screen.contains(key_hint)
}

test "a refusal is explained until the next key" {
  var player = Player.new()
  expect player.types("\r").contains("Put a needle on the bar first")
  expect player.types("r\rkkkk").contains("The frame stops the bar")
  expect player.types("2").contains("no needle with that number")
  expect not player.types("j").contains("no needle with that number")
}

test "a cheaper route is said to beat the machine" {
  expect comparison(-2) == "Finished, and you beat the machine by 2! Press n for another design."
}

test progress {
  Faults { missing: 5, miscolored: 0, stray: 0 } => "Cloth  5 to sew"
  Faults { missing: 0, miscolored: 1, stray: 0 } => "Cloth  0 to sew, 1 to sew over (!)"
  Faults { missing: 2, miscolored: 0, stray: 1 } => "Cloth  2 to sew, 1 to undo (×)"
}

test "the count of faults fits on its line" {
  line = progress(Faults { missing: 100, miscolored: 100, stray: 100 })
  expect line == "Cloth  100 to sew, 100 to sew over (!), 100 to undo (×)"
  expect line.char_count() <= 77
}

test "the hints for sewing are whole at 79 by 24, and the help has x" {
  var player = Player.new(size: (79, 24))
  expect player.types("r\r").lines()[21]
    == " arrows stitch  1-6 pause  c cut  u undo  r redo  x drop  Tab change needles"

  screen = player.types("?")
  expect help.text().lines().all(line => screen.contains(line))
  expect screen.words().list().join(" ").contains("x drop the step that r would redo")
}

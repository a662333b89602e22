// A Session runs the view with no terminal.
import /test/onlooker { Marker, Sight }
import ./app { DesignId }
import ./cloth { Hole }
import ./level { Level }

type Player { state: App, session: ui.Session }

fn Player.new(level: Level = :echo, number: Int = 1, size: (Int, Int) = (80, 24)) -> Player {
  Player { state: App.new(DesignId { level, number }), session: ui.Session.new(size) }
}

// Returns the text on the screen after these keys are typed.
fn Player.types(edit self, typed: Str) -> ignorable Text {
  @session.send_keys(typed)
  @screen().text()
}

fn Player.screen(edit self) -> Frame {
  edit state = @state
  @session.render((edit provider) => with ui.View = edit provider { show(edit state) })
}

// Reads the screen, and expects it to show the design and the cloth that are judged.
fn Player.expect_true_screen(edit self) {
  sight = onlooker.look_at(@screen())
  game = @state.game
  made = @state.demo?.tape.machine else game.tape.machine
  design = game.puzzle.solution.sewn
  match @state.look {
    :both => expect sight.design() == design and sight.thick == made.sewn
    :design => expect sight.thin == design and sight.thick.is_empty()
    :stitches => expect sight.thin.is_empty() and sight.thick == made.sewn
  }

  is_threading = game.phase is :threading and @state.demo is none
  expect sight.cursor
    == if is_threading { some(Hole { column: game.cursor, row: made.bar.row }) } else { none }
  expect_needles(sight, made, are_hidden: @state.look is :design or made.sewn == design)
}

fn expect_needles(sight: Sight, made: Machine, are_hidden: Bool) {
  var on_cloth = List<Marker>(), on_bar = List<Marker>()
  for index, needle in made.bar.needles {
    hole = Hole { column: needle.column + made.shift.dx, row: made.bar.row + made.shift.dy }
    (thread, is_paused) = (needle.thread, made.paused[index])
    is_solid = not is_paused and not made.is_lifted
    on_cloth.push(Marker { text: "{index + 1}", hole, thread, is_solid })

    text = "{index + 1}:{if is_paused { "-" } else { thread.name[..1] }}"
    on_bar.push(Marker { text, hole: Hole { ..hole, row: 0 }, thread, is_solid: not is_paused })
  }

  expect sight.needles == if are_hidden { [] } else { on_cloth }
  expect sight.bar == on_bar
}

table key_for(direction: Direction) -> Str {
  :left  => "\x1b[D"
  :right => "\x1b[C"
  :up    => "\x1b[A"
  :down  => "\x1b[B"
}

// Returns the keys that copy the hidden needles and route, in a game that hasn't been touched.
fn solving_keys(solution: Machine) -> Text {
  var typed = "kkk" + "j".repeat(solution.bar.row)
  for needle in solution.bar.needles {
    typed += "h".repeat(18) + "l".repeat(needle.column) + "{needle.thread.letter}"
  }

  typed += "\r"
  for step in solution.route {
    typed += match step {
      :stitch(direction) | :travel(direction) => "{key_for(direction)}"
      :pause(index) | :resume(index) => "{index + 1}"
      :cut | :lower => "c"
    }
  }

  typed
}

fn Player.solves(edit self) -> ignorable Text { @types(solving_keys(@state.game.puzzle.solution)) }

test "a design of each level can be finished from the keyboard" {
  var player = Player.new(each(Level.all), each(1, 2))
  par = player.state.game.puzzle.par()
  screen = player.solves()
  expect screen.contains("you matched the machine") and screen.contains("Cost   {par} for")
  expect screen.contains("your best {par} · machine {par}")
  expect player.types("u").contains("Cloth  ")
  expect player.types("rcc").contains("for 4 more than the machine")
}

test "the screen shows the design, the cloth and the needles, at each step of a route" {
  var player = Player.new(each(Level.all))
  solution = player.state.game.puzzle.solution
  player.expect_true_screen()
  player.types("m")
  for _ in solution.route {
    player.expect_true_screen()
    player.types("l")
  }

  player.types("m")
  player.solves()
  for key in ["", "u", "v", "v", "t"] {
    player.types(key)
    player.expect_true_screen()
  }
}

test "a cheaper route is said to beat the machine" {
  expect comparison(-2) == "Finished, and you beat the machine by 2! Press n for another design."
}

test "the count of faults fits on its line" {
  line = progress(Faults { missing: 100, miscolored: 100, stray: 100 })
  expect line == "Cloth  100 to sew, 100 to sew over (!), 100 to undo (×)"
}

test "the route and its bill are shown" {
  var player = Player.new()
  screen = player.types("rllb\rlk2h2cjcl")
  expect screen.contains("Route  →↑-2←+2(↓)→")
  expect screen.contains("Cost   10 for 4 stitches, 1 pause, 1 cut")
}

test "a long route shows its end" {
  var player = Player.new()
  expect player.types("r\r" + "lh".repeat(50) + "k").contains("Route …" + "→←".repeat(34) + "↑\n")
}

test "a refusal is explained until the next key" {
  var player = Player.new()
  expect player.types("\r").contains("Put a needle on the bar first")
  expect player.types("r\rkkkk").contains("The frame stops the bar")
  expect player.types("2").contains("no needle with that number")
  expect not player.types("j").contains("no needle with that number")
}

test "work on a design is still there after a look at others" {
  var player = Player.new()
  before = player.types("r\rll")
  expect player.types("n").contains("level 1: echo · design 2")
  expect player.types("]").contains("level 2: neighbors · design 2")
  expect player.state.game.puzzle == Player.new(:neighbors, 2).state.game.puzzle
  expect player.types("b\rk[p") == before
  expect player.types("]n").contains("Route  ↑")
}

test "the levels and the design numbers have ends" {
  var first = Player.new(), last = Player.new(:sampler, Int.max_value())
  expect first.types("p").contains("no more designs")
    and first.types("[").contains("no more levels")
  expect last.types("n").contains("no more designs") and last.types("]").contains("no more levels")
}

test "the machine's route is shown a step at a time, and earns the player nothing" {
  var player = Player.new(:sampler)
  before = player.types("r\rll")
  expect player.types("m").contains("Route\n Cost   0 for")
  expect player.types("lllh").contains("Cost   2 for")

  player.types(" ")
  for _ in player.state.game.puzzle.solution.route {
    player.session.advance(demo_step_time)
    player.types("")
  }

  expect player.state.demo?.tape.machine == player.state.game.puzzle.solution
  expect player.types(" ").contains("Cost   0 for")
  expect player.types("m") == before
}

test "the next design's route isn't given away" {
  var player = Player.new()
  expect not player.types("mn").contains("own route")
}

test "the design and the stitches can each be seen alone" {
  var player = Player.new()
  expect player.types("r\rl").contains("━")
  design = player.types("v")
  expect design.contains("only the design") and not design.contains("━")
  expect player.types("v").contains("━") and not player.types("").contains("×━")
  expect not player.types("v").contains("only the")
}

test "t turns the letters on and off" {
  var player = Player.new(:sampler)
  thread = player.state.game.puzzle.solution.bar.needles[0].thread
  expect player.types("t").contains("│{thread.letter}")
  expect not player.types("t").contains("│{thread.letter}")
}

test "all of the help fits, and the key that closes it does nothing else" {
  var player = Player.new()
  before = player.types("")
  screen = player.types("?")
  expect help.text().lines().all(line => screen.contains(line))
  expect player.types(each("r", "q")) == before and not player.session.has_quit()
}

type Typed = Int where 0 <= it < 28

test "no keys break the screen, or win without sewing the design" (
  typed: List<Typed>,
  starts_solved: Bool,
) {
  all_keys = "hjklrygbx<>\r\tc126uURmn[]vt? "
  var player = Player.new()
  if starts_solved { player.solves() } else { player.types("rllb\r") }
  for at in typed.first_items(40) {
    screen = player.types(all_keys[at..at + 1])
    game = player.state.game
    expect screen.contains("Every Needle at Once")
    if screen.contains("Finished") { expect game.tape.machine.sewn == game.puzzle.design() }
    if not player.state.is_help_open { player.expect_true_screen() }
  }
}

test "a small terminal is told what's needed, and q still quits" {
  var player = Player.new(size: (60, 20))
  expect player.types("").contains("79 by 24")
  player.types("q")
  expect player.session.has_quit()
}

test "a screen of any size can be drawn" (columns: u8, rows: u8) {
  var player = Player.new(size: (Int(columns), Int(rows)))
  player.types("r\rl")
}

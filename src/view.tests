// A Session runs the view with no terminal.
import /test/onlooker { Marker, Sight, has_all }
import /test/typist { set_needles, sew, solving, solving_echo_2, solving_overlay_170 }
import ./app { DesignId }
import ./bar { Bar }
import ./cloth { Hole }
import ./game { Action }
import ./level { Level }
import ./puzzle { Puzzle }

type Player { state: App, session: ui.Session }

fn Player.new(level: Level = :echo, number: Int = 1, size: (Int, Int) = (80, 24)) -> Player {
  Player { state: App.new(DesignId { level, number }), session: ui.Session.new(size) }
}

// Returns the text on the screen after these keys are typed.
fn Player.types(edit self, typed: Str) -> ignorable Text {
  @session.send_keys(typed)
  @screen().text()
}

fn Player.screen(edit self) -> Frame {
  edit state = @state
  @session.render((edit provider) => with ui.View = edit provider { show(edit state) })
}

fn Player.waits(edit self, steps: Int) {
  for _ in 0..steps {
    @session.advance(demo_step_time)
    @types("")
  }
}

// Reads the screen, and expects it to show the design and the cloth that are judged.
fn Player.expect_true_screen(edit self) {
  sight = onlooker.look_at(@screen())
  game = @state.game
  made = @state.demo?.tape.machine else game.tape.machine
  design = game.puzzle.solution.sewn
  match @state.look {
    :both => expect sight.design() == design and sight.thick == made.sewn
    :design => expect sight.thin == design and sight.thick.is_empty()
    :stitches => expect sight.thin.is_empty() and sight.thick == made.sewn
  }

  is_threading = game.phase is :threading and @state.demo is none
  expect sight.cursor
    == if is_threading { some(Hole { column: game.cursor, row: made.bar.row }) } else { none }
  expect_needles(sight, made, are_hidden: @state.look is :design or made.sewn == design)
}

fn expect_needles(sight: Sight, made: Machine, are_hidden: Bool) {
  var on_cloth = List<Marker>(), on_bar = List<Marker>()
  for index, needle in made.bar.needles {
    hole = Hole { column: needle.column + made.shift.dx, row: made.bar.row + made.shift.dy }
    (thread, is_paused) = (needle.thread, made.paused[index])
    is_solid = not is_paused and not made.is_lifted
    on_cloth.push(Marker { text: "{index + 1}", hole, thread, is_solid })

    text = "{index + 1}:{if is_paused { "-" } else { thread.name[..1] }}"
    on_bar.push(Marker { text, hole: Hole { ..hole, row: 0 }, thread, is_solid: not is_paused })
  }

  expect sight.needles == if are_hidden { [] } else { on_cloth }
  expect sight.bar == on_bar
}

table key_for(direction: Direction) -> Str {
  :left  => "\x1b[D"
  :right => "\x1b[C"
  :up    => "\x1b[A"
  :down  => "\x1b[B"
}

// Returns the keys that copy the hidden needles and route, in a game that hasn't been touched.
fn solving_keys(solution: Machine) -> Text {
  var typed = "kkk" + "j".repeat(solution.bar.row)
  for needle in solution.bar.needles {
    typed += "h".repeat(18) + "l".repeat(needle.column) + "{needle.thread.letter}"
  }

  typed += "\r"
  for step in solution.route {
    typed += match step {
      :stitch(direction) | :travel(direction) => "{key_for(direction)}"
      :pause(index) | :resume(index) => "{index + 1}"
      :cut | :lower => "c"
    }
  }

  typed
}

fn Player.solves(edit self) -> ignorable Text { @types(solving_keys(@state.game.puzzle.solution)) }

test "a design of each level can be finished from the keyboard" {
  var player = Player.new(each(Level.all), each(1, 2))
  par = player.state.game.puzzle.par()
  screen = player.solves()
  expect screen.contains("you matched the machine") and screen.contains("Cost   {par} for")
  expect screen.contains("your best {par} · machine {par}")
  expect player.types("u").contains("Cloth  ")
  expect player.types("rcc").contains("for 4 more than the machine")
}

test "the screen shows the design, the cloth and the needles, at each step of a route" {
  var player = Player.new(each(Level.all))
  solution = player.state.game.puzzle.solution
  player.expect_true_screen()
  player.types("m")
  for _ in solution.route {
    player.expect_true_screen()
    player.types("l")
  }

  player.types("m")
  player.solves()
  for key in ["", "u", "v", "v", "t"] {
    player.types(key)
    player.expect_true_screen()
  }
}

test "a cheaper route is said to beat the machine" {
  expect comparison(-2) == "Finished, and you beat the machine by 2! Press n for another design."
}

test "the scores are the player's best and the machine's, whichever is lower" {
  var player = Player.new()
  player.types(set_needles)
  expect player.types("cc{sew}").contains("your best 19 · machine 15")

  // Two needles can sew in one stitch what this machine took two for.
  var setup = Bar.new(3)
  setup.put(9, :red)
  var game = Game.new(Puzzle { solution: machine.sew(setup, [:stitch(:right), :stitch(:right)]) })
  expect scores(game) == "machine 2"
  for action in [
    Action.put_needle(:red),
    :move_cursor(:right),
    :put_needle(:red),
    :start_sewing,
    :move_bar(:right),
  ] {
    expect game.act(action) is none
  }

  expect scores(game) == "your best 1 · machine 2"
  expect comparison(-1).contains("beat the machine by 1!") and comparison(1).contains("for 1 more")
}

test progress {
  Faults { missing: 5, miscolored: 0, stray: 0 } => "Cloth  5 to sew"
  Faults { missing: 0, miscolored: 1, stray: 0 } => "Cloth  0 to sew, 1 to sew over (!)"
  Faults { missing: 2, miscolored: 0, stray: 1 } => "Cloth  2 to sew, 1 to undo (×)"
}

test "the count of faults fits on its line" {
  line = progress(Faults { missing: 100, miscolored: 100, stray: 100 })
  expect line == "Cloth  100 to sew, 100 to sew over (!), 100 to undo (×)"
}

test "the route and its bill are shown" {
  var player = Player.new()
  screen = player.types("rllb\rlk2h2cjcl")
  expect screen.contains("Route  →↑-2←+2(↓)→")
  expect screen.contains("Cost   10 for 4 stitches, 1 pause, 1 cut")
}

test "a pause or a cut is on the bill before it's ended" {
  var player = Player.new()
  expect player.types("rllb\r12c").contains("Cost   8 for 0 stitches, 2 pauses, 1 cut")
}

test "the steps that can be redone follow the route, faintly" {
  var player = Player.new()
  expect player.types("r\rlkhjuu").contains("Route  →↑←↓\n")
  runs = player.screen().runs().flat_map(row => row)
  expect runs.any(run => run.text == "→↑" and run.style.bold)
  expect runs.any(run => run.text == "←↓" and run.style.dim)
}

test "the status and the keys that are offered suit the moment" {
  (typed, status_line, key_hint) = each(
    ("", "Put each needle on the hole", "Enter sew"),
    ("rlrlrlrlrlrlr", "The bar holds six needles at most", "x remove"),
    ("kkkk", "The bar is against the frame", "< > slide all"),
    ("r\r", "45 to sew", "1-6 pause"),
    ("r\rc", "The threads are cut", "c cut"),
    ("r\rx", "There's no step to drop", "x drop"),
    ("r\rl\t\r", "press R to sew your last one", "r redo"),
    ("m", "the machine's own route", "Space play or stop"),
    ("", "Put each needle on the hole", "o list of designs"),
    ("o", "The list is empty", "Enter open"),
    ("B", "There's no best yet", "B best route"),
    ("mB", "There's no best yet", "m back to your work"),
    ("{solving}B", "This is your best route", "B back to your work"),
  )

  var player = Player.new()
  screen = player.types(typed)
  expect screen.contains(status_line) and screen.contains(key_hint)
}

test "each level has its own advice" {
  chosen = each(Level.all)
  var player = Player.new(chosen)
  screen = player.types("")
  expect Level.all.all(other => screen.contains(level.advice(other)) == (other == chosen))
}

test "a long route shows its end" {
  var player = Player.new()
  expect player.types("r\r" + "lh".repeat(50) + "k").contains("Route …" + "→←".repeat(34) + "↑\n")
}

test "a refusal is explained until the next key" {
  var player = Player.new()
  expect player.types("\r").contains("Put a needle on the bar first")
  expect player.types("r\rkkkk").contains("The frame stops the bar")
  expect player.types("2").contains("no needle with that number")
  expect not player.types("j").contains("no needle with that number")
}

test "work on a design is still there after a look at others" {
  var player = Player.new()
  before = player.types("r\rll")
  expect player.types("n").contains("level 1: echo · design 2")
  expect player.types("]").contains("level 2: neighbors · design 2")
  expect player.state.game.puzzle == Player.new(:neighbors, 2).state.game.puzzle
  expect player.types("b\rk[p") == before
  expect player.types("]n").contains("Route  ↑")
}

test "the levels and the design numbers have ends" {
  var first = Player.new(), last = Player.new(:sampler, Int.max_value())
  expect first.types("p").contains("no more designs")
    and first.types("[").contains("no more levels")
  expect last.types("n").contains("no more designs") and last.types("]").contains("no more levels")
}

test "the machine's route is shown a step at a time, and earns the player nothing" {
  var player = Player.new(:sampler)
  before = player.types("r\rll")
  expect player.types("m").contains("Route\n Cost   0 for")
  expect player.types("lllh").contains("Cost   2 for")

  player.types(" ")
  player.waits(player.state.game.puzzle.solution.route.size)
  expect player.state.demo?.tape.machine == player.state.game.puzzle.solution
  expect player.types(" ").contains("Cost   0 for")
  expect player.types("m") == before
}

test "the machine's route isn't given away until it's played, and then it stops at the end" {
  var player = Player.new()
  player.types("m")
  player.waits(20)
  expect player.types("").contains("Route\n Cost   0 for")

  player.types(" ")
  player.waits(20)
  expect player.types("").contains("Cost   15 for") and player.state.demo?.is_playing == false
}

test "the best route is shown as the machine's is, even after a new step" {
  var player = Player.new()
  before = player.types("{solving}Uj")
  expect player.types("B").contains("Route\n Cost   0 for")
  expect player.types("lllh").contains("Route  ↑↑\n Cost   2 for")
  player.expect_true_screen()

  player.types(each(" ", "\r"))
  player.waits(20)
  expect player.types("").contains("Route  ↑↑→↓↓←↓←↓↓↓←↑↑→\n Cost   15 for")
  expect onlooker.look_at(player.screen()).thick == player.state.game.puzzle.design()
  expect player.types("B") == before
}

test "the next design's route isn't given away" {
  var player = Player.new()
  expect not player.types("mn").contains("own route")
}

test "the design and the stitches can each be seen alone" {
  var player = Player.new()
  expect player.types("r\rl").contains("━")
  design = player.types("v")
  expect design.contains("only the design") and not design.contains("━")
  expect player.types("v").contains("━") and not player.types("").contains("×━")
  expect not player.types("v").contains("only the")
}

test "t turns the letters on and off" {
  var player = Player.new(:sampler)
  thread = player.state.game.puzzle.solution.bar.needles[0].thread
  expect player.types("t").contains("│{thread.letter}")
  expect not player.types("t").contains("│{thread.letter}")
}

test "letters label the design or the stitches when they're seen alone" {
  var player = Player.new(:sampler)
  player.types("rlylglb\rlkt")
  design = player.state.game.puzzle.solution.sewn
  for shown in [copy design, copy player.state.game.tape.machine.sewn] {
    player.types("v")
    labels = onlooker.look_at(player.screen()).labels
    expect labels.size == shown.size
    expect shown.all((span, thread) => labels.get(span) == thread.name[..1])
  }
}

test "the help has the prices that are charged" {
  prices = help.text().lines().filter_map(line => line.cut_text(" costs ").1)
  expect prices == ["1", "2", "4"]
}

test "a key with Ctrl does nothing" {
  var player = Player.new()
  before = player.types("r\r")
  player.session.send_event(:key(:char('j'), :ctrl))
  expect player.types("") == before
}

test "all of the help fits, and the key that closes it does nothing else" {
  var player = Player.new()
  before = player.types("")
  screen = player.types("?")
  expect help.text().lines().all(line => screen.contains(line))
  expect player.types(each("r", "q")) == before and not player.session.has_quit()
}

const all_keys = "hjklrygbx<>\r\tc126uURmBon[]vt? "

type Typed = Int where 0 <= it < 30

test "no keys break the screen, or win without sewing the design" (
  typed: List<Typed>,
  starts_solved: Bool,
) {
  var player = Player.new()
  if starts_solved { player.solves() } else { player.types("rllb\r") }
  for at in typed.first_items(40) {
    screen = player.types(all_keys[at..at + 1])
    game = player.state.game
    expect screen.contains("Every Needle at Once")
    if screen.contains("Finished") { expect game.tape.machine.sewn == game.puzzle.design() }
    if not player.state.is_help_open and player.state.list is none { player.expect_true_screen() }
  }
}

test "a small terminal is told what's needed, and q still quits" {
  var player = Player.new(size: (60, 20))
  expect player.types("").contains("79 by 24")
  player.types("q")
  expect player.session.has_quit()
}

test "79 by 24 is just enough" {
  var enough = Player.new(size: (79, 24)), short = Player.new(size: each((78, 24), (79, 23)))
  expect enough.types("").contains("q quit") and short.types("").contains("79 by 24")
  enough.expect_true_screen()
}

test "the hints for sewing are whole at 79 by 24, and the help has x" {
  var player = Player.new(size: (79, 24))
  expect player.types("r\r").lines()[21]
    == " arrows stitch  1-6 pause  c cut  u undo  r redo  x drop  Tab change needles"

  screen = player.types("?")
  expect help.text().lines().all(line => screen.contains(line))
  expect screen.words().list().join(" ").contains("x drop the step that r would redo")
}

test "a screen of any size can be drawn" (columns: u8, rows: u8) {
  var player = Player.new(size: (Int(columns), Int(rows)))
  player.types("r\rl")
}

fn Player.resizes(edit self, size: (Int, Int)) -> ignorable Text {
  @session.resize(size)
  @types("")
}

test "q quits from a small terminal, even if the help was open" {
  var player = Player.new()
  player.types("?")
  expect player.resizes((60, 20)).contains("q to quit")
  player.types("q")
  expect player.session.has_quit()
}

// Something that a player may do, besides quitting.
type Happening = key(Typed) | help | list | resize(is_wide: Bool, is_tall: Bool) | wait

fn Player.goes_through(edit self, happening: Happening) {
  match happening {
    :key(at) => @types(all_keys[at..at + 1])
    :help => @types("?")
    :list => @types("o")
    :resize(is_wide, is_tall) =>
      @resizes((if is_wide { 79 } else { 78 }, if is_tall { 24 } else { 23 }))
    :wait => @waits(1)
  }
}

// Returns a player who is setting needles, has steps to redo, or is watching the machine.
fn each_busy_player() -> Player {
  var player = Player.new()
  player.types(each("rllb", "rllb\rlkhuu", "m "))
  player
}

test "q quits exactly when the screen says that it does" (happenings: List<Happening>) {
  var player = each_busy_player()
  for happening in happenings.first_items(12) { player.goes_through(happening) }

  screen = player.types("").words().list().join(" ")
  expect not player.session.has_quit()
  player.types("q")
  expect player.session.has_quit() == (screen.contains("q quit") or screen.contains("q to quit"))
}

test "a key in a small terminal doesn't sew, or discard the kept route" {
  var player = Player.new()
  before = player.types("r\rlkhuu")
  player.resizes((60, 20))
  player.types("j")
  expect player.resizes((80, 24)) == before
}

test "keys count exactly while the page is shown, and time while the cloth is" (
  happenings: List<Happening>,
) {
  var player = each_busy_player()

  // This player's terminal always fits, and they go through only what the other could see.
  var steady = Player { state: copy player.state, session: ui.Session.new((80, 24)) }
  steady.types("")

  // A quick run draws few inputs, so each begins with some time at one of the four screens.
  opening: List<Happening> = [each(Happening.wait, :help, :list, :resize(false, true)), :wait]
  for happening in opening + happenings.first_items(12) {
    screen = player.types("")
    is_seen = match happening {
      :key(_) | :help | :list => screen.contains("Every Needle at Once")
      :wait => screen.contains("╭")
      :resize(_, _) => false
    }

    if is_seen { steady.goes_through(happening) }
    player.goes_through(happening)
    expect player.state == steady.state
  }
}

test "the machine's route waits while the help covers it" {
  var player = Player.new()
  before = player.types("m ")
  player.types("?")
  player.waits(20)
  expect player.types("x") == before

  player.waits(2)
  expect player.types("").contains("Cost   2 for")
}

// Returns a player who has finished the first design, after these pauses, cuts and extra stitches.
fn spendthrift(pauses: Int, cuts: Int, stitches: Int) -> Player {
  var player = Player.new()
  player.types(set_needles)
  for _ in 0..2 * pauses { player.state.act(:toggle_pause(0)) }
  for _ in 0..2 * cuts { player.state.act(:toggle_cut) }
  player.types(sew)
  for at in 0..stitches {
    player.state.act(:move_bar(if at % 2 == 0 { :left } else { :right }))
  }

  player
}

test "the scores aren't written over a long bill" {
  var player = spendthrift(pauses: 100, cuts: 100, stitches: 1000)
  expect player.types("").contains("  your best 615 · machine 15")
}

test "a bill of any length has the cost and the scores, and its items if they all fit" {
  (pauses, cuts, extra) = (each(0, 10, 100), each(0, 10, 1000), each(0, 100, 1000))
  var player = spendthrift(pauses, cuts, extra)
  line = player.types("").lines().first_where(text => text.starts_with(" Cost")) else ""

  best = 15 + 2 * pauses + 4 * cuts
  total = "Cost   {best + extra}"
  itemized =
    "{total} for {(15 + extra).with_commas()} stitches, {pauses} pauses, {cuts.with_commas()} cuts"
  right = "your best {best} · machine 15"
  room = 77 - right.char_count()
  left = if itemized.size + 2 <= room { itemized } else { total }
  expect line == " " + left.pad_end(room) + right
}

test "the longest design number leaves the title whole" {
  chosen = each(Level.all)
  var player = Player.new(chosen, Int.max_value())
  title = player.types("").lines()[0].words().list().join(" ")
  expect title
    == "Every Needle at Once level {Int(chosen) + 1}: {chosen.name} · design {Int.max_value()}"
}

// Returns the keys that sew the fifth design of `rest`, where `green` is that needle's number.
fn resting_route(green: Int) -> Text { "\rkhkklk{green}hhhhhh{green}jljjhj" }

test "a kept pause stays with its needle when the needles change" {
  (needles, green, change) = each(
    ("jjlllgllllr", 1, "hhhhhhhhr"),            // Add one on the left.
    ("jjhhhbllrllllgllllr", 3, "hhhhhhhhhhx"),  // Remove a spare one on the left.
    ("jjllyllllr", 1, ">hhhghhhhrnp"),          // Slide, change a thread, add one and look away.
    ("jjhrlllgllllr", 2, "xlrhhhhhxlg"),        // Move two, the right one first.
    ("jjlllgllllr", 1, "hhhhxghhhhr"),          // Put the paused one back, and add another.
  )

  var player = Player.new(:rest, 5)
  expect not player.types("{needles}{resting_route(green)}\t{change}\r").contains("dropped")

  screen = player.types("R")
  expect screen.contains("Route  ↑←↑↑→↑-2←←←←←←+2↓→↓↓←↓\n") and screen.contains("Finished")
  expect screen.contains("Cost   20 for") and screen.contains("your best 20")
}

test "the pauses of a needle that's gone for good are dropped, and the screen says so" {
  var player = Player.new(:rest, 5)
  expect not player.types("jjhrllllgllllr{resting_route(2)}\thhhhx").contains("dropped")

  start = player.types(each("\r", "\t"))
  expect start.contains("A needle is gone, so its pauses were dropped from your kept route.")
  expect start.contains("Route  ↑←↑↑→↑←←←←←←↓→↓↓←↓\n")

  screen = player.types("R")
  expect screen.contains("Route  ↑←↑↑→↑←←←←←←↓→↓↓←↓\n") and not screen.contains("dropped")
  expect screen.contains("Cost   18 for 18 stitches, 0 pauses, 0 cuts")
  expect screen.contains("your best 20")
}

test "R and End count a finish that they sew past" {
  var player = Player.new()
  miscolored = set_needles.replace("g", "b")
  expect not player.types("{miscolored}{sew}h\tg\r").contains("your best")

  screen = player.types(each("R", "\x1b[F"))
  expect screen.contains("Cost   16 for") and screen.contains("your best 15 · machine 15")
}

const delete_key = "\x1b[3~"

// Returns the sewn steps on the Route line, and the faint ones after them.
fn Player.route_shown(edit self) -> (Text, Text) {
  rows = @screen().runs()
  row = rows.first_where(runs => runs.any(run => run.text.contains("Route"))) else panic("no route")
  (
    row.filter(run => run.style.bold).map(run => run.text).join(""),
    row.filter(run => run.style.dim).map(run => run.text).join(""),
  )
}

test "x drops wasted stitches, and R sews the rest for a lower best" {
  var player = Player.new()
  expect has_all(player.types("{set_needles}kkljjkjhjhjjjhkkl"), ["Finished", "Cost   17 for"])
  expect has_all(player.types("Urrrrrxx"), ["Cost   5 for", "30 to sew", "your best 17"])
  expect player.route_shown() == ("↑↑→↓↓", "←↓←↓↓↓←↑↑→")
  expect has_all(player.types("R"), ["Finished", "Cost   15 for", "your best 15"])
}

test "Delete drops the first steps of a route" {
  var player = Player.new(:echo, 2)
  expect has_all(player.types(solving_echo_2), ["Finished", "Cost   14 for"])
  expect has_all(player.types("U{delete_key}{delete_key}R"), ["Finished", "Cost   12 for"])
  expect player.route_shown() == ("↓↓←↓←←←←↓←↓↓", "")
}

test "x drops a mistaken pause" {
  var player = Player.new()
  expect has_all(player.types("{set_needles}kkl2jjhjhjjjhkkl"), ["Cost   17 for", "12 to sew"])
  expect has_all(player.types("UrrrxR"), ["Finished", "Cost   15 for 15 stitches, 0 pauses"])
}

test "x drops the step that R has stopped at" {
  var player = Player.new()
  expect has_all(player.types("{solving}\t<\rR"), ["The frame stops the bar", "Cost   11 for"])
  expect player.types("x").contains("Cost   11 for")
  expect has_all(player.types("R"), ["Cost   14 for", "30 to sew", "21 to undo"])
  expect player.route_shown() == ("↑↑→↓↓←↓←↓↓↓↑↑→", "")
}

test "x needs a step to redo, and dropping one leaves the best whole" {
  var player = Player.new()
  expect has_all(player.types("{solving}x"), ["There's no step to drop", "Cost   15 for"])
  expect player.route_shown() == ("↑↑→↓↓←↓←↓↓↓←↑↑→", "")
  expect has_all(player.types("UxuR"), ["The frame stops the bar", "Cost   9 for", "your best 15"])
  expect player.route_shown() == ("↑→↓↓←↓←↓↓", "↓←↑↑→")

  player.types("B" + "l".repeat(15))
  expect player.route_shown() == ("↑↑→↓↓←↓←↓↓↓←↑↑→", "")
}

test "x and Delete drop nothing from another page, or while the needles are being set" {
  key = each("x", delete_key)
  var player = Player.new()
  expect has_all(player.types("{solving}uum{key}mB{key}Bo{key}oR"), ["Finished", "Cost   15 for"])

  screen = player.types("\t{key}")
  expect has_all(screen, ["1:r", "2:y"]) and not screen.contains("3:g")
  expect player.route_shown() == ("", "↑↑→↓↓←↓←↓↓↓←↑↑→")
}

test "R stops at a step that a drop has left out of turn, and that can be dropped too" {
  (typed, stopped, then, ended) = each(
    ("1l1k" + "Ux", ("→", "+1↑"), "xR", "→↑"),         // The pause is dropped,
    ("1l1k1" + "Urrx", ("-1→↑", "-1"), "xR", "-1→↑"),  // or the resume,
    ("lcjck" + "Urx", ("→", "↓)↑"), "xxR", "→↑"),      // or the cut,
    ("cjck" + "Urrx", ("(↓", "↑"), "xR", "(↓"),        // or its end.
  )

  var player = Player.new()
  expect player.types("r\r{typed}R").contains("That step doesn't follow from the one before.")
  expect player.route_shown() == stopped
  player.types(then)
  expect player.route_shown() == (ended, "")
}

// Returns the heading and the entries, with single spaces.
fn listed(screen: Str) -> List<Text> {
  screen.lines()
    .filter(line => line.contains("machine") or line.contains("started"))
    .map(line => line.words().list().join(" "))
}

test "the list is in order of level and number, with each design's standing" {
  var player = Player.new(:leap)
  player.types("r")
  for (id, typed) in [
    (DesignId { level: :overlay, number: 170 }, solving_overlay_170),
    (DesignId { level: :echo, number: 10 }, "g"),
    (DesignId { level: :echo, number: 2 }, solving_echo_2),
    (DesignId { level: :echo, number: 4 }, "r\r\tx"),
    (DesignId { level: :echo, number: 1 }, solving),
  ] {
    player.state.open(id)
    player.types(typed)
  }

  expect listed(player.types("oj")) == [
    "2 started · 1 finished · 1 matched · 1 beaten",
    "echo 1 best 15 machine 15 matched",
    "> echo 2 best 14 machine 12 finished",
    "echo 10 machine {Puzzle.new(:echo, 10).par()} started",
    "overlay 170 best 18 machine 19 beaten",
    "leap 1 machine 24 started",
  ]
}

test "the longest design number leaves its line whole" {
  var player = Player.new(:neighbors, Int.max_value())
  par = player.state.game.puzzle.par()
  player.solves()
  expect listed(player.types("o"))[1]
    == "> neighbors {Int.max_value()} best {par} machine {par} matched"
}

table ListKey | typed: Str {
  up          | "k"
  down        | "j"
  page_up     | "\x1b[5~"
  page_down   | "\x1b[6~"
}

test "a screenful of the list is shown, with the selection in it" (moves: List<ListKey>) {
  var player = Player.new(size: (79, 24))
  for _ in 0..40 {
    player.state.act(:put_needle(:red))
    player.state.change_design(1)
  }

  player.types("po")
  for move in moves.first_items(20) {
    lines = listed(player.types(move.typed))
    id = player.state.list?.chosen() else panic("the list has a selection")
    expect lines.size == 1 + 18
    expect lines.filter(line => line.starts_with(">")).map(line => line.split(' ').get(2))
      == ["{id.number}"]
  }
}

test "all trouble with saved work is shown on every page, even in a small terminal" {
  var player = Player.new(size: each((79, 24), (60, 20)))
  player.state.trouble = Trouble { is_unsaved: true, has_set_aside: true, has_load_failed: true }

  screen = player.types(each("", "r\rl", "\r", "m", "?", "o")).words().list().join(" ")
  expect screen.contains(
    "Work not saved. Some work couldn't be read. Damaged saved work was set aside."
  )
}

test "warnings that don't fit on one line are all shown, whichever design they name" {
  id = DesignId { level: each(:echo, :neighbors), number: each(1, Int.max_value()) }
  var player = Player.new(id.level, id.number, size: each((79, 24), (60, 20)))
  has_replaced = each(false, true)
  player.state.trouble = Trouble { is_unsaved: true, has_set_aside: true, has_replaced, unread: id }

  screen = player.types(each("", "m", "?", "o")).words().list().join(" ")
  expect screen.contains("Work not saved. Work on {id.level.name} {id.number} couldn't be read.")
  expect screen.contains("Damaged saved work was set aside.")
  expect screen.contains("Other work was replaced and kept.") == has_replaced
  if id.number == 1 and not has_replaced {
    expect screen.contains("design 1 ") or screen.contains("Enlarge it")
  }
}

test "on another design, only a failed save is still shown" {
  var player = Player.new()
  player.state.trouble = Trouble { is_unsaved: true, has_set_aside: true, has_load_failed: true }

  expect player.types("n").lines()[1] == " Work not saved."
}

test "Backspace works on a terminal that sends it as Ctrl-H" {
  var player = Player.new()
  expect not player.types("r\x08").contains("1:r")
  expect player.types("r\rk\x08").contains("Cost   0 for") and player.route_shown() == ("", "↑")
}

test "on any screen, a key does the same whichever way a terminal sends it" (
  happenings: List<Happening>,
) {
  (usual, other) = each(
    ("\x7f", "\x08"),       // Backspace
    ("\x1b[A", "\x1bOA"),   // Up
    ("\x1b[H", "\x1b[1~"),  // Home
    ("\x1b[F", "\x1b[4~"),  // End
  )

  opening = each("rllb", "rllb\rlkhu", "m ", "r?", "ro")
  states = [usual, other].map(sent => {
    var player = Player.new()
    player.types(opening)
    for happening in happenings.first_items(6) { player.goes_through(happening) }
    player.types(sent)
    player.state
  })

  expect states[0] == states[1]
}
